// The report at the end of a drill: the opening left at each gate, and the verdict.
import unicode
import ./barrier { Span }
import ./drill { Drill }
import ./drill_clock { minutes_and_seconds }
import ./simulator { Measurements }
import ./worker { Outcome }

pub type Verdict =
  | in_time(seconds_to_spare: Size)
  | late(seconds_late: Size)
  | not_closed(gate_count: Size)

// A gate counts as closed only once it has reported that.
pub fn verdict(closed_at: [Size?], water_second: Size) -> Verdict {
  claim (result is :in_time(_))
    == every closed in closed_at { closed is some(second) and second <= water_second }

  var last: Size = 0
  for closed in closed_at {
    second = closed else return :not_closed(closed_at.count(each => each is none))
    last = max(last, second)
  }

  if last <= water_second { :in_time(water_second - last) } else { :late(last - water_second) }
}

pub fn text(exercise: Drill, outcome: Outcome, real: Measurements) -> Text {
  load = "Peak load: {real.peak_kw} of {exercise.barrier.available_kw} kW."
  ending = verdict_text(verdict(outcome.closed_at, exercise.water.arrives_at_second))
  "{gate_table(exercise, outcome, real)}\n{load}\n{ending}"
}

fn gate_table(exercise: Drill, outcome: Outcome, real: Measurements) -> Text {
  var rows: List<List<Text>> = [
    ["Gate", "Open to the water", "Opening left", "Widest gap to next", "State"],
  ]

  for gate, state in outcome.barrier.gates {
    difference = match real.widest_differences_cm.get(gate) {
      some(widest) => "{widest} of {exercise.barrier.allowed_cm(gate)} cm"
      none => ""
    }

    rows.push([
      exercise.barrier.gates[gate].name,
      span_text(outcome.open_to_water[gate]),
      span_text(state.span),
      difference,
      state_text(outcome, real, gate),
    ])
  }

  unicode.format_table(rows, [:left, :right, :right, :right, :left])
}

fn span_text(span: Span) -> Text {
  if span.low == span.high { "{span.low} cm" } else { "{span.low} to {span.high} cm" }
}

fn state_text(outcome: Outcome, real: Measurements, gate: Size) -> Text {
  state = outcome.barrier.gates[gate]
  drive = if state.role is :backup { ", on its backup drive" } else { "" }
  match state.phase {
    :resting => match outcome.closed_at[gate] {
      some(second) => "closed at {minutes_and_seconds(second)}{drive}"
      none => "held by a neighbor{drive}"
    }
    :stuck => "stuck"
    :unreported => "sensor silent, really at {real.openings_cm[gate]} cm"
    :starting | :running => panic("every motor is off when a drill ends")
  }
}

fn verdict_text(verdict: Verdict) -> Text {
  match verdict {
    :in_time(seconds) => "CLOSED IN TIME, with {minutes_and_seconds(seconds)} to spare."
    :late(seconds) => "CLOSED LATE, {minutes_and_seconds(seconds)} after the water arrived."
    :not_closed(count) => "NOT CLOSED: {count.with_noun("gate", "gates")} may still be open."
  }
}
