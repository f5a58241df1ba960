import ./samples { jam, silence, sample_file, sample_file_setting, sample_file_with }

fn refusal_of(file: Str) -> Text {
  _ = parse(file) catch e { return e.message }
  "accepted"
}

// Returns why the sample is refused once `from` is replaced by `to`.
fn refusal(from: Str, to: Str) -> Text {
  expect sample_file.contains(from)
  refusal_of(sample_file.replace(from, to))
}

test "a drill file is read" {
  drill = parse(sample_file)
  expect drill.water == Water { level_cm: 300, arrives_at_second: 120 }
  expect drill.barrier.gates.map(gate => gate.backup is not none) == [true, false]
}

test "a number that's out of range is refused" {
  expect refusal(`"step_cm": 20`, `"step_cm": 0`) == `"barrier.step_cm": must be 1 to 1000000000`
  expect refusal(`"opening_cm": 50`, `"opening_cm": -1`).contains("gates[1].opening_cm")
  expect refusal(`"run_kw": 25`, `"run_kw": 61`).contains("run_kw can't be more than start_kw")
}

test "the wait for a sensor is 300 seconds, unless the file gives one of up to a day" {
  expect parse(sample_file).barrier.sensor_wait_seconds == 300
  seconds = each(0, 1, 86_400)
  drill = parse(sample_file_setting("sensor_wait_seconds", "{seconds}"))
  expect drill.barrier.sensor_wait_seconds == seconds
}

test "any other wait is refused, by the field's name" {
  value = each("-1", "86401", "99999999999999999999", "1.5", `"300"`, "null", "true", "[]")
  expect refusal_of(sample_file_setting("sensor_wait_seconds", value))
    .starts_with(`"barrier.sensor_wait_seconds": `)
}

test "the shortest order is 1 cm, unless the file gives one of up to a step" {
  expect parse(sample_file).barrier.shortest_order_cm == 1
  cm = each(1, 2, 20)
  drill = parse(sample_file_setting("shortest_order_cm", "{cm}"))
  expect drill.barrier.shortest_order_cm == cm
}

test "any other shortest order is refused, by the field's name" {
  value = each("0", "-1", "21", "99999999999999999999", "1.5", `"5"`, "null", "true", "[]")
  expect refusal_of(sample_file_setting("shortest_order_cm", value)).contains("shortest_order_cm")
}

test "a misspelled field is refused, and not skipped" {
  expect refusal(`"backup"`, `"back_up"`).contains("back_up")
}

test "each gate needs a name of its own" {
  expect refusal("East", "West") == "two gates are named West"
  expect refusal("East", " ").contains("can't be blank")
  expect refusal("East", `East\nWest`).contains("control characters")
}

test "spaces around a name, or another way to type an accent, don't make it a new one" {
  twin = each("West ", " West")
  expect refusal("East", twin) == "two gates are named {twin}"

  accented = sample_file.replace("West", `\u00c9cluse`).replace("East", `E\u0301cluse`)
  expect parse(accented) fails Invalid { message: "two gates are named E\u{301}cluse" }
}

test "every drive has to be able to start" {
  expect refusal(`"available_kw": 80`, `"available_kw": 60`) == "accepted"
  expect refusal(`"available_kw": 80`, `"available_kw": 59`)
    == "East's main drive needs 60 kW to start, but only 59 kW is available"
  expect refusal(`"start_kw": 30`, `"start_kw": 81`)
    == "West's backup drive needs 81 kW to start, but only 80 kW is available"
}

test "neighbors have to begin within the allowed difference" {
  expect refusal(`"opening_cm": 50`, `"opening_cm": ` + each("30", "90")) == "accepted"
  expect refusal(`"opening_cm": 50`, `"opening_cm": ` + each("29", "91"))
    == "West and East begin more than 30 cm apart"
}

test "a pair of gates may have its own allowed difference" {
  expect refusal(`"West",`, `"West", "max_difference_to_next_cm": 9,`)
    == "West and East begin more than 9 cm apart"
}

test "the last gate has no next one to be compared with" {
  expect refusal(`"East",`, `"East", "max_difference_to_next_cm": 9,`)
    == "East is the last gate, so it can't have max_difference_to_next_cm"
}

test "a jam has to name a gate and a drive that exist" {
  fault = `{"type": "jam", "gate": "West", "drive": "backup", "at_cm": 25}`
  expect parse(sample_file_with(fault)).faults == [jam("West", :backup, 25)]
  expect parse(sample_file_with(fault.replace("West", "East"))) fails Invalid {
    message: "East has no backup drive to jam",
  }

  expect parse(sample_file_with(fault.replace("West", "South"))) fails Invalid {
    message: "a fault names South, which isn't a gate",
  }
}

test "a silence has to name a gate, and end after it begins" {
  fault = `{"type": "silence", "gate": "East", "from_second": 5, "until_second": 6}`
  expect parse(sample_file_with(fault)).faults == [silence("East", 5, 6)]
  expect parse(sample_file_with(fault.replace("6", "5"))) fails Invalid { .. }
  expect parse(sample_file_with(fault.replace("East", "South"))) fails Invalid {
    message: "a fault names South, which isn't a gate",
  }
}

test "a bad fault is refused wherever it's listed" {
  good = `{"type": "jam", "gate": "West", "drive": "main", "at_cm": 25}`
  var faults: List<Text> = [good, good]
  faults.insert(each(0..3), good.replace("West", "South"))
  expect parse(sample_file_with(faults.join(","))) fails Invalid {
    message: "a fault names South, which isn't a gate",
  }
}
