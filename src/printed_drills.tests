// Generated drills go through the real main as files, and what it prints is judged by what really
// happened in a second run of the same drill.
import json
import server/scenarios { run_command }
import ./barrier { Span }
import ./main
import ./sketches { DrillSketch, Entry, Trial }
import ./timeline { Column }
import ./worker { Closure }

fn clock_text(second: Int) -> Text { "{second / 60}:{second % 60 / 10}{second % 10}" }

fn unpadded(line: Str) -> Text { line.words().list().join(" ") }

fn columns(openings: [Column]) -> Text {
  cells: List<Text> = openings.map(column => match column.mark {
    :exact => "{column.widest_cm}"
    :moving => "{column.widest_cm}v"
    :silent => "{column.widest_cm}?"
  })

  cells.join(" ")
}

fn expected_line(entry: Entry) -> Text {
  words: Text = match entry.event {
    :forecast(water) => "Water at 300 cm is due at {clock_text(water.arrives_at_second)}."
    :openings(openings) => "Openings, cm: {columns(openings)}"
    :ordered(gate, role, from, to) =>
      "G{gate} is ordered from {from} to {to} cm on its {role.name} drive."
    :report_delayed(gate, seconds) =>
      "G{gate}'s sensor dropped out, which delayed its report by {clock_text(seconds)}."
    :arrived(gate, cm) => "G{gate} reports {cm} cm."
    :trying_backup(gate, cm) => "G{gate} sticks at {cm} cm. Its backup drive will be tried."
    :given_up(gate, :main, cm) => "G{gate} sticks at {cm} cm, and has no backup drive."
    :given_up(gate, :backup, cm) => "G{gate} sticks at {cm} cm on its backup drive too."
    :went_silent(gate, span) =>
      "G{gate}'s sensor is silent. It may be anywhere from {span.low} to {span.high} cm."
    :heard_again(gate, cm) => "G{gate}'s sensor is back, and reports {cm} cm."
    :replanned(plan) => "New plan, to: {plan.map(cm => "{cm}").join(" ")}"
    :stage_ended(number, openings) => "Stage {number} done: {columns(openings)}"
    :water_arrived => "The water arrives."
    :wait_over => "The wait for silent sensors is over."
  }

  "{clock_text(entry.second)} {words}"
}

// Reads "5 cm" or "5 to 25 cm".
fn read_span(cell: Str) -> Span? {
  (low, high) = (try cell.strip_suffix(" cm")).cut_text(" to ")
  Span { low: try low.to_int(), high: try (high else low).to_int() }
}

// Returns the second at which a gate was first known to be shut.
fn closing_second(trial: Trial, gate: Size) -> Int? {
  if trial.entries[0].real_cm[gate] == 0 { return 0 }
  trial.entries.first_where(entry => entry.event == :arrived(gate, 0))?.second
}

fn expected_state(trial: Trial, gate: Size) -> Text {
  var state = "held by a neighbor", drive = ""
  for entry in trial.entries {
    if entry.event is :given_up(at, _, _) and at == gate { return "stuck" }
    if entry.event is :trying_backup(at, _) and at == gate { drive = ", on its backup drive" }
  }

  if trial.outcome.barrier.gates[gate].phase is :unreported {
    return "sensor silent, really at {trial.real.openings_cm[gate]} cm"
  }

  if closing_second(trial, gate) is some(second) { state = "closed at {clock_text(second)}" }
  state + drive
}

fn check_row(row: Str, sketch: DrillSketch, trial: Trial, gate: Size) {
  cells = row.split_text("  ").map(cell => cell.trim()).filter(cell => not cell.is_empty())
  expect cells[0] == "G{gate}"

  to_water = read_span(cells[1])
  expect to_water == trial.outcome.open_to_water[gate]
  expect to_water is some(span)
    and span.low <= trial.open_to_water(sketch.water_second)[gate] <= span.high

  left = read_span(cells[2])
  expect left == trial.outcome.barrier.gates[gate].span
  expect left is some(span) and span.low <= trial.real.openings_cm[gate] <= span.high

  gap = match trial.real.widest_differences_cm.get(gate) {
    some(widest) => "{widest} of {sketch.allowed_cm(gate)} cm|"
    none => ""
  }

  expect cells[3..].join("|") == gap + expected_state(trial, gate)
}

fn expected_verdict(sketch: DrillSketch, trial: Trial) -> Text {
  seconds = List.filled_by(sketch.gates.size, gate => closing_second(trial, gate))
  open_count = seconds.count(second => second is none)
  if open_count == 1 { return "NOT CLOSED: 1 gate may still be open." }
  if open_count > 1 { return "NOT CLOSED: {open_count} gates may still be open." }

  last = seconds.filter_map(second => second).max() else panic("a drill has a gate")
  if last <= sketch.water_second {
    "CLOSED IN TIME, with {clock_text(sketch.water_second - last)} to spare."
  } else {
    "CLOSED LATE, {clock_text(last - sketch.water_second)} after the water arrived."
  }
}

fn check_printed(sketch: DrillSketch, closure: Closure) {
  trial = sketch.run(closure)
  arguments = if closure is :rolling { "- --verbose --rolling" } else { "- --verbose" }
  scenarios.run(main.main, autostart: false, () => {
    printed = run_command(arguments, input: json.encode(sketch.drill()))
    parts = printed.stdout.split_text("\n\n").list()
    expect parts.size == 3 and printed.stderr == ""
    expect parts[0].lines().map(unpadded) == trial.entries.map(expected_line)

    rows = parts[1].lines()
    expect rows.size == sketch.gates.size + 1
    for gate, row in rows[1..] { check_row(row, sketch, trial, gate) }

    verdict = expected_verdict(sketch, trial)
    available_kw = sketch.drill().barrier.available_kw
    expect parts[2] == "Peak load: {trial.real.peak_kw} of {available_kw} kW.\n{verdict}\n"
    expect printed.exit_code == if verdict.starts_with("CLOSED IN TIME") { 0 } else { 1 }
    if printed.exit_code == 0 { expect trial.open_to_water(sketch.water_second).max() == 0 }
  })
}

test "what's printed is what happened" (sketch: DrillSketch) with scenarios {
  check_printed(sketch, each(Closure.all))
}

test "what's printed is what happened when faults meet" with scenarios {
  check_printed(sketches.busy(each(0..100)), each(Closure.all))
}

test "what's printed is what happened when a site sets a shortest order" with scenarios {
  check_printed(sketches.sparing(each(0..30)), each(Closure.all))
}
