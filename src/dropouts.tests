// Sensors that drop out, through the real main, with all that it prints.
import server/scenarios { CommandResult, run_command }
import ./main

// Two sound gates, whose second movements are given until 0:49.
const two_sound_gates: Str = `
  {
    "water": {"level_cm": 300, "arrives_at_second": WATER},
    "barrier": {
      "available_kw": 100, "max_difference_cm": 30, "step_cm": 20, WAIT
      "gates": [
        {"name": "West", "opening_cm": 60,
         "main": {"cm_per_minute": 60, "start_kw": 50, "start_seconds": 2, "run_kw": 20}},
        {"name": "East", "opening_cm": 60,
         "main": {"cm_per_minute": 60, "start_kw": 50, "start_seconds": 2, "run_kw": 20}}
      ]
    },
    "faults": [FAULTS]
  }
  `

fn drill_file(water_second: Int, wait: Int?, faults: [Text]) -> Text {
  field = if wait is some(seconds) { "\"sensor_wait_seconds\": {seconds}," } else { "" }
  two_sound_gates
    .replace("WATER", "{water_second}")
    .replace("WAIT", field)
    .replace("FAULTS", faults.join(", "))
}

fn silence(gate: Str, from: Int, until: Int? = none) -> Text {
  ending = if until is some(second) { ", \"until_second\": {second}" } else { "" }
  "\{\"type\": \"silence\", \"gate\": \"{gate}\", \"from_second\": {from}{ending}}"
}

fn expect_result(drill: Str, expected: CommandResult) {
  scenarios.run(main.main, autostart: false, files: [("drill.json", drill)], () => {
    expect run_command("drill.json") == expected
  })
}

test "two sensors that drop out after the water are waited for, and the barrier closes late"
    with scenarios {
  faults = [silence("West", 42, 52), silence("East", 42, 52)]
  drill = drill_file(water_second: 30, wait: none, faults)
  stdout = """
      0:00  Water at 300 cm is due at 0:30.
      0:00  Openings, cm:   60  60
      0:22  Stage 1 done:   40  40
      0:30  The water arrives.
      0:49  West's sensor is silent. It may be anywhere from 20 to 40 cm.
      0:49  East's sensor is silent. It may be anywhere from 20 to 40 cm.
      0:49  New plan, to:   40  40
      0:49  Stage 2 done:   40? 40?
      0:52  West's sensor is back, and reports 20 cm.
      0:52  East's sensor is back, and reports 20 cm.
      0:52  New plan, to:    0   0
      1:14  Stage 3 done:    0   0

    Gate  Open to the water  Opening left  Widest gap to next  State
    West        20 to 40 cm          0 cm          0 of 30 cm  closed at 1:14
    East        20 to 40 cm          0 cm                      closed at 1:14

    Peak load: 100 of 100 kW.
    CLOSED LATE, 0:44 after the water arrived.

    """
  expect_result(drill, CommandResult { exit_code: 1, stdout })
}

test "sensors that are back in the very second that their wait ends are heard" with scenarios {
  faults = [silence("West", 42, 59), silence("East", 42, 59)]
  drill = drill_file(water_second: 30, wait: 10, faults)
  stdout = """
      0:00  Water at 300 cm is due at 0:30.
      0:00  Openings, cm:   60  60
      0:22  Stage 1 done:   40  40
      0:30  The water arrives.
      0:49  West's sensor is silent. It may be anywhere from 20 to 40 cm.
      0:49  East's sensor is silent. It may be anywhere from 20 to 40 cm.
      0:49  New plan, to:   40  40
      0:49  Stage 2 done:   40? 40?
      0:59  West's sensor is back, and reports 20 cm.
      0:59  East's sensor is back, and reports 20 cm.
      0:59  New plan, to:    0   0
      1:21  Stage 3 done:    0   0

    Gate  Open to the water  Opening left  Widest gap to next  State
    West        20 to 40 cm          0 cm          0 of 30 cm  closed at 1:21
    East        20 to 40 cm          0 cm                      closed at 1:21

    Peak load: 100 of 100 kW.
    CLOSED LATE, 0:51 after the water arrived.

    """
  expect_result(drill, CommandResult { exit_code: 1, stdout })
}

test "sensors that would be back a second after their wait aren't" with scenarios {
  faults = [silence("West", 42, 60), silence("East", 42, 60)]
  drill = drill_file(water_second: 30, wait: 10, faults)
  stdout = """
      0:00  Water at 300 cm is due at 0:30.
      0:00  Openings, cm:   60  60
      0:22  Stage 1 done:   40  40
      0:30  The water arrives.
      0:49  West's sensor is silent. It may be anywhere from 20 to 40 cm.
      0:49  East's sensor is silent. It may be anywhere from 20 to 40 cm.
      0:49  New plan, to:   40  40
      0:49  Stage 2 done:   40? 40?
      0:59  The wait for silent sensors is over.

    Gate  Open to the water  Opening left  Widest gap to next  State
    West        20 to 40 cm   20 to 40 cm          0 of 30 cm  sensor silent, really at 20 cm
    East        20 to 40 cm   20 to 40 cm                      sensor silent, really at 20 cm

    Peak load: 100 of 100 kW.
    NOT CLOSED: 2 gates may still be open.

    """
  expect_result(drill, CommandResult { exit_code: 1, stdout })
}

test "with a wait of 0, the drill ends as the sensors are missed" with scenarios {
  faults = [silence("West", 42, 50), silence("East", 42, 50)]
  drill = drill_file(water_second: 30, wait: 0, faults)
  stdout = """
      0:00  Water at 300 cm is due at 0:30.
      0:00  Openings, cm:   60  60
      0:22  Stage 1 done:   40  40
      0:30  The water arrives.
      0:49  West's sensor is silent. It may be anywhere from 20 to 40 cm.
      0:49  East's sensor is silent. It may be anywhere from 20 to 40 cm.
      0:49  New plan, to:   40  40
      0:49  Stage 2 done:   40? 40?
      0:49  The wait for silent sensors is over.

    Gate  Open to the water  Opening left  Widest gap to next  State
    West        20 to 40 cm   20 to 40 cm          0 of 30 cm  sensor silent, really at 20 cm
    East        20 to 40 cm   20 to 40 cm                      sensor silent, really at 20 cm

    Peak load: 100 of 100 kW.
    NOT CLOSED: 2 gates may still be open.

    """
  expect_result(drill, CommandResult { exit_code: 1, stdout })
}

test "a sensor that never comes back is waited for 300 seconds from its line" with scenarios {
  faults = [silence("West", 42)]
  drill = drill_file(water_second: 120, wait: none, faults)
  stdout = """
      0:00  Water at 300 cm is due at 2:00.
      0:00  Openings, cm:   60  60
      0:22  Stage 1 done:   40  40
      0:49  West's sensor is silent. It may be anywhere from 20 to 40 cm.
      0:49  New plan, to:   40  10
      0:49  Stage 2 done:   40? 20
      1:01  Stage 3 done:   40? 10
      2:00  The water arrives.
      5:49  The wait for silent sensors is over.

    Gate  Open to the water  Opening left  Widest gap to next  State
    West        20 to 40 cm   20 to 40 cm         10 of 30 cm  sensor silent, really at 20 cm
    East              10 cm         10 cm                      held by a neighbor

    Peak load: 100 of 100 kW.
    NOT CLOSED: 2 gates may still be open.

    """
  expect_result(drill, CommandResult { exit_code: 1, stdout })
}

test "a wait that's over before the water arrives doesn't end the drill" with scenarios {
  faults = [silence("West", 42)]
  drill = drill_file(water_second: 120, wait: 10, faults)
  stdout = """
      0:00  Water at 300 cm is due at 2:00.
      0:00  Openings, cm:   60  60
      0:22  Stage 1 done:   40  40
      0:49  West's sensor is silent. It may be anywhere from 20 to 40 cm.
      0:49  New plan, to:   40  10
      0:49  Stage 2 done:   40? 20
      1:01  Stage 3 done:   40? 10
      2:00  The water arrives.
      2:00  The wait for silent sensors is over.

    Gate  Open to the water  Opening left  Widest gap to next  State
    West        20 to 40 cm   20 to 40 cm         10 of 30 cm  sensor silent, really at 20 cm
    East              10 cm         10 cm                      held by a neighbor

    Peak load: 100 of 100 kW.
    NOT CLOSED: 2 gates may still be open.

    """
  expect_result(drill, CommandResult { exit_code: 1, stdout })
}

test "each silence has its own wait, and a sensor is still heard after its wait" with scenarios {
  faults = [silence("West", 42, 55), silence("West", 60), silence("East", 42, 85)]
  drill = drill_file(water_second: 30, wait: 20, faults)
  stdout = """
      0:00  Water at 300 cm is due at 0:30.
      0:00  Openings, cm:   60  60
      0:22  Stage 1 done:   40  40
      0:30  The water arrives.
      0:49  West's sensor is silent. It may be anywhere from 20 to 40 cm.
      0:49  East's sensor is silent. It may be anywhere from 20 to 40 cm.
      0:49  New plan, to:   40  40
      0:49  Stage 2 done:   40? 40?
      0:55  West's sensor is back, and reports 20 cm.
      0:55  New plan, to:   10  40
      1:12  West's sensor is silent. It may be anywhere from 10 to 20 cm.
      1:12  New plan, to:   20  40
      1:12  Stage 3 done:   20? 40?
      1:25  East's sensor is back, and reports 20 cm.
      1:25  New plan, to:   20   0
      1:47  Stage 4 done:   20?  0
      1:47  The wait for silent sensors is over.

    Gate  Open to the water  Opening left  Widest gap to next  State
    West        20 to 40 cm   10 to 20 cm         10 of 30 cm  sensor silent, really at 10 cm
    East        20 to 40 cm          0 cm                      closed at 1:47

    Peak load: 100 of 100 kW.
    NOT CLOSED: 1 gate may still be open.

    """
  expect_result(drill, CommandResult { exit_code: 1, stdout })
}

test "a wait of more than a day is refused" with scenarios {
  drill = drill_file(water_second: 30, wait: 86_401, faults: [])
  stderr = "barrier-drill: \"barrier.sensor_wait_seconds\": must be 0 to 86400\n"
  expect_result(drill, CommandResult { exit_code: 2, stderr })
}
