// The report at the end of a drill: the opening left at each gate, and the verdict.
import unicode
import ./barrier { Span }
import ./drill { Drill }
import ./drill_clock { minutes_and_seconds }
import ./simulator { Measurements }
import ./worker { Outcome }

pub type Verdict =
  | in_time(seconds_to_spare: Size)
  | late(seconds_late: Size)
  | not_closed(gate_count: Size)

// A gate counts as closed only once it has reported that.
pub fn verdict(closed_at: [Size?], water_second: Size) -> Verdict {
  claim (result is :in_time(_))
    == every closed in closed_at { closed is some(second) and second <= water_second }

  claim (result is :not_closed(_)) == closed_at.has(none)

  var last: Size = 0
  for closed in closed_at {
    second = closed else return :not_closed(closed_at.count(each => each is none))
    last = max(last, second)
  }

  if last <= water_second { :in_time(water_second - last) } else { :late(last - water_second) }
}

pub fn text(exercise: Drill, outcome: Outcome, real: Measurements) -> Text {
  // Below its headings, the table has a true row for each gate, in order.
  claim before unicode.format_table(rows, _) {
    rows.size == outcome.barrier.gates.size + 1
      and every gate in 0..outcome.barrier.gates.size { is_true_row(rows[gate + 1], outcome, gate) }
  }

  // The barrier is only called closed if no gate can be open at all.
  claim before verdict_text(given) {
    given is :not_closed(_) or every state in outcome.barrier.gates { state.span.high == 0 }
  }

  load = "Peak load: {real.peak_kw} of {exercise.barrier.available_kw} kW."
  ending = verdict_text(verdict(outcome.closed_at, exercise.water.arrives_at_second))
  "{gate_table(outcome, real)}\n{load}\n{ending}"
}

fn gate_table(outcome: Outcome, real: Measurements) -> Text {
  var rows: List<List<Text>> = [
    ["Gate", "Open to the water", "Opening left", "Widest gap to next", "State"],
  ]

  for gate in 0..outcome.barrier.gates.size { rows.push(gate_row(outcome, real, gate)) }

  unicode.format_table(rows, [:left, :right, :right, :right, :left])
}

fn gate_row(outcome: Outcome, real: Measurements, gate: Size) -> List<Text> {
  require gate < outcome.barrier.gates.size
  claim is_true_row(result, outcome, gate)

  // A gap is shown against the pair's own limit, if it has one.
  spec built = outcome.barrier.site
  claim if real.widest_differences_cm.get(gate) is some(widest) {
    match built.gates[gate].max_difference_to_next_cm {
      some(own) => result[3] == "{widest} of {own} cm"
      none => result[3] == "{widest} of {built.max_difference_cm} cm"
    }
  }

  site = outcome.barrier.site
  difference = match real.widest_differences_cm.get(gate) {
    some(widest) => "{widest} of {site.allowed_cm(gate)} cm"
    none => ""
  }

  [
    site.gates[gate].name,
    span_text(outcome.open_to_water[gate]),
    span_text(outcome.barrier.gates[gate].span),
    difference,
    state_text(outcome, real, gate),
  ]
}

// A row gives all the openings that its gate may have, and doesn't call it closed if it may be
// open.
spec fn is_true_row(cells: [Text], outcome: Outcome, gate: Size) -> Bool {
  left = outcome.barrier.gates[gate].span
  cells.size == 5
    and cells[0] == outcome.barrier.site.gates[gate].name
    and shows(cells[1], outcome.open_to_water[gate])
    and shows(cells[2], left)
    and (left.high == 0 or not cells[4].starts_with("closed"))
}

spec fn shows(cell: Str, span: Span) -> Bool {
  cell == "{span.low} to {span.high} cm" or (span.low == span.high and cell == "{span.high} cm")
}

fn span_text(span: Span) -> Text {
  if span.low == span.high { "{span.low} cm" } else { "{span.low} to {span.high} cm" }
}

fn state_text(outcome: Outcome, real: Measurements, gate: Size) -> Text {
  state = outcome.barrier.gates[gate]
  drive = if state.role is :backup { ", on its backup drive" } else { "" }
  match state.phase {
    :resting => match outcome.closed_at[gate] {
      some(second) => "closed at {minutes_and_seconds(second)}{drive}"
      none => "held by a neighbor{drive}"
    }
    :stuck => "stuck"
    :unreported => "sensor silent, really at {real.openings_cm[gate]} cm"
    :starting | :running => panic("every motor is off when a drill ends")
  }
}

fn verdict_text(verdict: Verdict) -> Text {
  match verdict {
    :in_time(seconds) => "CLOSED IN TIME, with {minutes_and_seconds(seconds)} to spare."
    :late(seconds) => "CLOSED LATE, {minutes_and_seconds(seconds)} after the water arrived."
    :not_closed(count) => "NOT CLOSED: {count.with_noun("gate", "gates")} may still be open."
  }
}
