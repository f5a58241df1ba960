// Judges what a generated drill did, by the slow model and by the simulator's measurements.
import ./barrier { Span }
import ./site { Cm }
import ./sketches { DrillSketch, Entry, Trial }
import ./slow_model { Model, travel_seconds }
import ./timeline { Column }
import ./worker { Closure }

fn covers(spans: [Span], openings: [Cm]) -> Bool {
  spans.size == openings.size
    and every gate, span in spans { span.low <= openings[gate] <= span.high }
}

fn shows_truly(columns: [Column], openings: [Cm]) -> Bool {
  columns.size == openings.size and every gate, column in columns {
    openings[gate] == column.widest_cm
      or (column.mark is not :exact and openings[gate] < column.widest_cm)
  }
}

// Runs a drill, and checks the rules that hold whatever goes wrong.
pub fn run_safely(sketch: DrillSketch, closure: Closure) -> Trial {
  trial = sketch.run(closure)
  expect trial.real.peak_kw <= sketch.drill().barrier.available_kw
  for left, widest in trial.real.widest_differences_cm { expect widest <= sketch.allowed_cm(left) }
  for entry in trial.entries {
    if entry.event is :openings(columns) | :stage_ended(_, columns) {
      expect shows_truly(columns, entry.real_cm)
    }
  }

  expect covers(trial.outcome.barrier.spans(), trial.real.openings_cm)
  expect covers(trial.outcome.open_to_water, trial.open_to_water(sketch.water_second))
  for gate, closed_at in trial.outcome.closed_at {
    if closed_at is not none { expect trial.real.openings_cm[gate] == 0 }
  }

  check_timeline_and_ending(sketch, closure, trial)
  check_delays_are_shown(sketch, trial)
  if closure is :rolling { check_order_within_seconds(trial) }
  trial
}

fn check_timeline_and_ending(sketch: DrillSketch, closure: Closure, trial: Trial) {
  var model = Model(sketch, closure), second = 0
  for at, entry in trial.entries {
    // A stage can't foresee that a sensor will come back, even later in the same second.
    if second < entry.second
        and (closure is :rolling or not is_sensor_back_in_stage(trial.entries[..at])) {
      check_short_orders(model, second)
    }

    check_quiet_seconds(model, second, entry.second)
    expect not any earlier in second..entry.second { model.is_over(earlier) }
    check_event(model, entry)
    model.apply(entry.second, entry.event)
    expect covers(model.spans(), entry.real_cm)
    second = entry.second
    if entry.event is :stage_ended(_, _) { expect model.plan == model.best_plan() }
  }

  check_quiet_seconds(model, second, max(trial.ended_at, sketch.water_second) + 1)
  expect not any earlier in second..trial.ended_at { model.is_over(earlier) }
  expect model.is_over(trial.ended_at)
  match closure {
    :staged => expect trial.entries.count(entry => entry.event is :openings(_)) == 1
    :rolling => expect model.shown == model.columns()
  }

  check_last_line(trial, model.gates.any(gate => gate.is_silent))
  expect trial.outcome.barrier.spans() == model.spans()
  expect model.plan == model.best_ending()
  for at, gate in model.gates {
    expect trial.outcome.silent_since[at] == if gate.is_silent { gate.missed_at } else { none }
    expect model.plan[at]
      == if gate.is_silent { gate.span.high } else { trial.real.openings_cm[at] }
  }
}

// Checks an event against the rules and the real faults, before the model has seen it.
fn check_event(model: Model, entry: Entry) {
  match entry.event {
    :ordered(gate, role, from, to) => {
      expect gate == model.next_to_start(entry.second)
      expect not model.gates[gate].is_silent and not model.gates[gate].is_given_up
      expect role == model.gates[gate].role and from == entry.real_cm[gate]
      expect 0 < from - to <= model.sketch.step_cm and model.is_safe(gate, to)
      expect to >= model.plan[gate] and not model.is_hasty(gate, to)
    }
    :arrived(gate, opening) => {
      check_stop(model, gate, entry.second)
      expect opening == entry.real_cm[gate] and opening == model.gates[gate].span.low
    }
    :trying_backup(gate, opening) => {
      check_stop(model, gate, entry.second)
      expect opening == entry.real_cm[gate] and model.gates[gate].role is :main
      check_jam(model, gate, opening)
    }
    :given_up(gate, role, opening) => {
      check_stop(model, gate, entry.second)
      expect opening == entry.real_cm[gate] and role == model.gates[gate].role
      expect role is :backup or model.sketch.gates[gate].backup is none
      check_jam(model, gate, opening)
    }
    :went_silent(gate, span) => {
      check_stop(model, gate, entry.second)
      expect span == model.gates[gate].span and model.sketch.gates[gate].is_silent_at(entry.second)
    }
    :heard_again(gate, opening) => {
      expect opening == entry.real_cm[gate]
      expect not model.sketch.gates[gate].is_silent_at(entry.second)
    }
    :openings(columns) => {
      expect columns == model.columns() and columns != model.shown
      expect model.shown.is_empty() or is_whole_minute(entry.second) or model.is_over(entry.second)
    }
    :stage_ended(_, columns) => {
      expect model.closure is :staged and columns == model.columns()
      expect model.unstarted is some([])
    }
    :replanned(plan) => expect plan == model.best_plan() and plan != model.plan
    :forecast(_) | :report_delayed(_, _) | :water_arrived | :wait_over => {}
  }
}

// In each second, motors stop before any order is given.
fn check_stop(model: Model, gate: Size, second: Int) {
  if model.gates[gate].motor_on_since is not none { expect model.last_order_at != second }
}

// Only a drive that has really jammed is blamed.
fn check_jam(model: Model, gate: Size, opening: Cm) {
  built = model.sketch.gates[gate]
  drive = if model.gates[gate].role is :main { some(built.main) } else { built.backup }
  expect opening > model.gates[gate].span.low and drive?.reaches(opening - 1) == false
}

// During these seconds, in which there was no event, the plan was up to date, the row wasn't idle
// with a gate that could move, no gate waited for power that was there, no sensor came back
// unheard, and no openings that were due were left out.
fn check_quiet_seconds(model: Model, from: Int, until: Int) {
  if from < until {
    expect model.plan == model.best_plan()
    expect not model.is_still() or model.movable().is_empty()
  }

  expect every second in from..until { model.next_to_start(second) is none }
  if model.closure is :rolling and any second in from..until { is_whole_minute(second) } {
    expect model.shown == model.columns()
  }

  for at, gate in model.gates {
    if gate.is_silent {
      expect every second in from..until { model.sketch.gates[at].is_silent_at(second) }
    }
  }
}

fn is_whole_minute(second: Int) -> Bool { second >= 60 and second % 60 == 0 }

// The orders of this second aren't hasty in view of those that followed them, either.
fn check_short_orders(model: Model, second: Int) {
  for at, gate in model.gates {
    if gate.motor_on_since == second { expect not model.is_hasty(at, gate.span.low) }
  }
}

// Returns whether a stage is under way at the end of these entries, and a sensor has come back in
// it.
fn is_sensor_back_in_stage(entries: [Entry]) -> Bool {
  last_ended = entries.find_last_where(entry => entry.event is :stage_ended(_, _)) else 0
  since = entries[last_ended..]
  began = since.find_where(entry => entry.event is :ordered(_, _, _, _)) else return false
  since[began..].any(entry => entry.event is :heard_again(_, _))
}

fn check_last_line(trial: Trial, ends_silent: Bool) {
  expect trial.entries.count(entry => entry.event is :wait_over) == if ends_silent { 1 } else { 0 }
  if ends_silent {
    expect trial.entries.last() is some(last)
      and last.event is :wait_over
      and last.second == trial.ended_at
  }
}

// Every arrival is reported in the second that it's due, unless the timeline says that its sensor
// was silent or delayed it. No other delay is shown.
fn check_delays_are_shown(sketch: DrillSketch, trial: Trial) {
  row = sketch.drill().barrier.gates
  var due_at = Map<Size, Int>(), delay_count = 0
  for at, entry in trial.entries {
    match entry.event {
      :ordered(gate, role, from, to) => {
        drive = row[gate].drive(role) else panic("only a drive that's there gets an order")
        due_at[gate] = entry.second + travel_seconds(drive, from - to)
      }
      :went_silent(gate, _) => _ = due_at.swap_remove(gate)
      :arrived(gate, _) => if due_at.get(gate) is some(due) and due != entry.second {
        expect trial.entries[at - 1]
          == Entry { ..entry, event: :report_delayed(gate, entry.second - due) }
        expect every second in due..entry.second { sketch.gates[gate].is_silent_at(second) }
        delay_count += 1
      }
      else => {}
    }
  }

  expect trial.entries.count(entry => entry.event is :report_delayed(_, _)) == delay_count
}

// Gives each event its second, its step within that second and its place within that step.
fn check_order_within_seconds(trial: Trial) {
  expect trial.entries[0].event is :forecast(_) and trial.entries[1].event is :openings(_)
  var places = List<(Int, Int, Int)>()
  var next_report = Map<Size, (Int, Int)>()
  for at, entry in trial.entries[2..] {
    if entry.event is :ordered(gate, _, _, _) { next_report[gate] = (1, at) }
    if entry.event is :heard_again(gate, _) { next_report[gate] = (2, gate) }
    (step, place) = match entry.event {
      :arrived(gate, _)
        | :trying_backup(gate, _)
        | :given_up(gate, _, _)
        | :went_silent(gate, _)
        | :report_delayed(gate, _)
        | :heard_again(gate, _) => next_report[gate]
      :replanned(_) => (3, 0)
      :water_arrived => (4, 0)
      :ordered(_, _, _, _) => (5, 0)
      :openings(_) => (6, 0)
      :wait_over => (7, 0)
      :forecast(_) | :stage_ended(_, _) => panic("a rolling closure has one forecast and no stages")
    }

    places.push((entry.second, step, place))
  }

  expect places.is_sorted()
}
