// Whole drills on generated barriers with generated faults, judged by the simulator's measurements.
import ./barrier { Phase, Span }
import ./site { Cm, Drive, Role, Site }
import ./sketches { DrillSketch, Entry, Trial }
import ./timeline { Column, Event }
import ./worker { Closure }

fn covers(spans: [Span], openings: [Cm]) -> Bool {
  spans.size == openings.size
    and every gate, span in spans { span.low <= openings[gate] <= span.high }
}

fn shows_truly(columns: [Column], openings: [Cm]) -> Bool {
  columns.size == openings.size and every gate, column in columns {
    openings[gate] == column.widest_cm
      or (column.mark is not :exact and openings[gate] < column.widest_cm)
  }
}

// Runs a drill, and checks the rules that hold whatever goes wrong.
fn run_safely(sketch: DrillSketch, closure: Closure) -> Trial {
  trial = sketch.run(closure)
  expect trial.real.peak_kw <= sketch.drill().barrier.available_kw
  for left, widest in trial.real.widest_differences_cm { expect widest <= sketch.allowed_cm(left) }
  for entry in trial.entries {
    if entry.event is :openings(columns) | :stage_ended(_, columns) {
      expect shows_truly(columns, entry.real_cm)
    }
  }

  expect covers(trial.outcome.barrier.spans(), trial.real.openings_cm)
  expect covers(trial.outcome.open_to_water, trial.open_to_water(sketch.water_second))
  for gate, closed_at in trial.outcome.closed_at {
    if closed_at is not none { expect trial.real.openings_cm[gate] == 0 }
  }

  check_timeline_and_ending(sketch, closure, trial)
  check_delays_are_shown(sketch, trial)
  if closure is :rolling { check_order_within_seconds(trial) }
  trial
}

// The slow and obvious way to close a barrier: lower any gate by 1 cm while that's possible.
fn lowered(sketch: DrillSketch, can_reach: fn(Size, Int) -> Bool) -> List<Cm> {
  var openings = sketch.drill().barrier.gates.map(gate => gate.opening_cm), has_moved = true
  while has_moved {
    has_moved = false
    for at in 0..openings.size {
      lower = openings[at] - 1
      fits_left = at == 0 or openings[at - 1] - lower <= sketch.allowed_cm(at - 1)
      fits_right = at == openings.size - 1 or openings[at + 1] - lower <= sketch.allowed_cm(at)
      if lower >= 0 and can_reach(at, lower) and fits_left and fits_right {
        openings[at] = lower
        has_moved = true
      }
    }
  }

  openings
}

// What the timeline has said of a gate.
data Observed {
  span: Span,
  role: Role = :main,
  motor_on_since: Int? = none,
  is_silent: Bool = false,
  missed_at: Int = 0,  // the second of its latest "sensor is silent" line
  is_given_up: Bool = false,
}

// Follows a drill's timeline, and says what should happen next.
data Model {
  sketch: DrillSketch,
  closure: Closure,
  site: Site,
  gates: List<Observed>,
  plan: List<Cm>,
  // the rest of this stage's gates, or none if no stage is under way
  unstarted: List<Size>? = none,
  last_order_at: Int? = none,
  shown: List<Column> = [],  // the last "Openings" line
}

fn Model.new(sketch: DrillSketch, closure: Closure) -> Model {
  site = sketch.drill().barrier
  row = site.gates
  gates = row.map(gate => Observed { span: Span { low: gate.opening_cm, high: gate.opening_cm } })
  Model { sketch, closure, site, gates, plan: List.filled(row.size, 0) }
}

// Takes an event on trust.
fn Model.apply(edit self, second: Int, event: Event) {
  match event {
    :ordered(gate, _, from, to) => {
      if @closure is :staged { @unstarted = @queue().filter(other => other != gate) }
      @gates[gate].span = Span { low: to, high: from }
      @gates[gate].motor_on_since = second
      @last_order_at = second
    }
    :arrived(gate, opening) => @gates[gate].stop_at(opening)
    :trying_backup(gate, opening) => {
      @gates[gate].stop_at(opening)
      @gates[gate].role = :backup
    }
    :given_up(gate, _, opening) => {
      @gates[gate].stop_at(opening)
      @gates[gate].is_given_up = true
    }
    :went_silent(gate, _) => {
      @gates[gate].motor_on_since = none
      @gates[gate].is_silent = true
      @gates[gate].missed_at = second
    }
    :heard_again(gate, _) => @gates[gate].is_silent = false
    :openings(columns) => @shown = columns
    :stage_ended(_, _) => @unstarted = none
    :replanned(plan) => @plan = plan
    :forecast(_) | :report_delayed(_, _) | :water_arrived | :wait_over => {}
  }
}

fn Observed.stop_at(edit self, opening: Cm) {
  @span = Span { low: opening, high: opening }
  @motor_on_since = none
}

// Returns the length of the order that a gate could be given now, or 0 if there's none.
fn Model.order_cm(self, at: Size) -> Int {
  gate = @gates[at]
  if gate.motor_on_since is not none or gate.is_silent or gate.is_given_up { return 0 }
  var cm = min(gate.span.high, @sketch.step_cm)
  while not @is_safe(at, gate.span.high - cm) { cm -= 1 }
  cm
}

fn Model.movable(self) -> List<Size> {
  var found = List<Size>()
  for at in 0..@gates.size {
    if @order_cm(at) > 0 { found.push(at) }
  }

  found
}

// Returns the neighbors that each keep a gate both from the shortest order and from the plan.
fn Model.in_the_way(self, at: Size) -> List<Size> {
  var found = List<Size>()
  for neighbor in max(0, at - 1)..min(at + 2, @gates.size) {
    room_cm =
      @gates[at].span.high - @gates[neighbor].span.high + @sketch.allowed_cm(min(at, neighbor))
    is_enough = room_cm >= @site.shortest_order_cm or @gates[at].span.high - room_cm <= @plan[at]
    if neighbor != at and not is_enough { found.push(neighbor) }
  }

  found
}

fn Model.wins_standoff(self, at: Size, neighbor: Size) -> Bool {
  @in_the_way(neighbor).has(at)
    and (@gates[at].span.high, neighbor % 2) > (@gates[neighbor].span.high, at % 2)
}

fn Model.is_ready(self, at: Size) -> Bool {
  @order_cm(at) > 0 and not @in_the_way(at).any(neighbor => {
    @gates[neighbor].motor_on_since is not none
      or (not @wins_standoff(at, neighbor) and @is_ready(neighbor))
  })
}

fn Model.ready(self) -> List<Size> { @movable().filter(at => @is_ready(at)) }

// Returns whether an order is too short, and wouldn't be after the moving neighbors had arrived.
fn Model.is_hasty(self, at: Size, to: Int) -> Bool {
  enough = max(0, @gates[at].span.high - @site.shortest_order_cm)
  if to <= enough { return false }

  var later = copy self
  for edit gate in later.gates {
    if gate.motor_on_since is not none { gate.span.high = gate.span.low }
  }

  later.is_safe(at, enough)
}

// The tests' own sum for how long a drive takes to start and then travel.
fn travel_seconds(drive: Drive, cm: Int) -> Int {
  drive.start_seconds + (cm * 60).ceil_div(drive.cm_per_minute)
}

// Returns the ready gates, longest first, and in row order on a tie. A stage counts each one's
// order, and a rolling closure counts all the way to the plan.
fn Model.longest_first(self) -> List<Size> {
  @ready().sorted_by(at => {
    cm = match @closure {
      :staged => @order_cm(at)
      :rolling => @gates[at].span.high - @plan[at]
    }

    (-travel_seconds(@drive(at), cm), at)
  })
}

// Returns the gates that are in line for power. A stage's line is fixed as it begins.
fn Model.queue(self) -> List<Size> { @unstarted else @longest_first() }

// Returns whether a gate could go down to this opening, even if both its neighbors stopped dead.
fn Model.is_safe(self, gate: Size, to: Int) -> Bool {
  (gate == 0 or @gates[gate - 1].span.high - to <= @sketch.allowed_cm(gate - 1))
    and (gate + 1 == @gates.size or @gates[gate + 1].span.high - to <= @sketch.allowed_cm(gate))
}

// Power goes to the first in line that it's enough for.
fn Model.next_to_start(self, second: Int) -> Size? {
  var free_kw: Int = @site.available_kw
  for at, gate in @gates {
    since = gate.motor_on_since else continue
    drive = @drive(at)
    free_kw -= if second < since + drive.start_seconds { drive.start_kw } else { drive.run_kw }
  }

  line = match @closure {
    :rolling => @queue()
    :staged => @queue().filter(at => not @is_hasty(at, @gates[at].span.high - @order_cm(at)))
  }

  line.first_where(gate => @drive(gate).start_kw <= free_kw)
}

fn Model.drive(self, gate: Size) -> Drive {
  @site.gates[gate].drive(@gates[gate].role) else panic("only a backup that's there is tried")
}

// Returns whether a drill has to end in this second, once all its events have been seen.
fn Model.is_over(self, second: Int) -> Bool {
  silent = @gates.filter(gate => gate.is_silent)
  has_waited = second >= @sketch.water_second
    and silent.all(gate => second - gate.missed_at >= @sketch.sensor_wait_seconds)
  @is_still() and (silent.is_empty() or has_waited) and @movable().is_empty()
}

fn Model.is_still(self) -> Bool { @gates.all(gate => gate.motor_on_since is none) }

fn Model.spans(self) -> List<Span> { @gates.map(gate => gate.span) }

fn Model.columns(self) -> List<Column> {
  @gates.map(gate => Column {
    widest_cm: gate.span.high,
    mark: if gate.motor_on_since is not none {
      :moving
    } else if gate.is_silent {
      :silent
    } else {
      :exact
    },
  })
}

// A plan can't know about the jams that haven't been met yet.
fn Model.best_plan(self) -> List<Cm> {
  lowered(@sketch, (at, opening) => {
    gate = @gates[at]
    opening >= gate.span.high or not (gate.is_silent or gate.is_given_up)
  })
}

// Each gate goes as far as its real drives can take it, but a silent one counts as not having
// moved.
fn Model.best_ending(self) -> List<Cm> {
  lowered(@sketch, (at, opening) => {
    gate = @gates[at]
    @sketch.gates[at].reaches(opening) and (opening >= gate.span.high or not gate.is_silent)
  })
}

fn check_timeline_and_ending(sketch: DrillSketch, closure: Closure, trial: Trial) {
  var model = Model(sketch, closure), second = 0
  for at, entry in trial.entries {
    // A stage can't foresee that a sensor will come back, even later in the same second.
    if second < entry.second
        and (closure is :rolling or not is_sensor_back_in_stage(trial.entries[..at])) {
      check_short_orders(model, second)
    }

    check_quiet_seconds(model, second, entry.second)
    expect not any earlier in second..entry.second { model.is_over(earlier) }
    check_event(model, entry)
    model.apply(entry.second, entry.event)
    expect covers(model.spans(), entry.real_cm)
    second = entry.second
    if entry.event is :stage_ended(_, _) { expect model.plan == model.best_plan() }
  }

  check_quiet_seconds(model, second, max(trial.ended_at, sketch.water_second) + 1)
  expect not any earlier in second..trial.ended_at { model.is_over(earlier) }
  expect model.is_over(trial.ended_at)
  match closure {
    :staged => expect trial.entries.count(entry => entry.event is :openings(_)) == 1
    :rolling => expect model.shown == model.columns()
  }

  check_last_line(trial, model.gates.any(gate => gate.is_silent))
  expect trial.outcome.barrier.spans() == model.spans()
  expect model.plan == model.best_ending()
  for at, gate in model.gates {
    expect trial.outcome.silent_since[at] == if gate.is_silent { gate.missed_at } else { none }
    expect model.plan[at]
      == if gate.is_silent { gate.span.high } else { trial.real.openings_cm[at] }
  }
}

// Checks an event against the rules and the real faults, before the model has seen it.
fn check_event(model: Model, entry: Entry) {
  match entry.event {
    :ordered(gate, role, from, to) => {
      expect gate == model.next_to_start(entry.second)
      expect not model.gates[gate].is_silent and not model.gates[gate].is_given_up
      expect role == model.gates[gate].role and from == entry.real_cm[gate]
      expect 0 < from - to <= model.sketch.step_cm and model.is_safe(gate, to)
      expect to >= model.plan[gate] and not model.is_hasty(gate, to)
    }
    :arrived(gate, opening) => {
      check_stop(model, gate, entry.second)
      expect opening == entry.real_cm[gate] and opening == model.gates[gate].span.low
    }
    :trying_backup(gate, opening) => {
      check_stop(model, gate, entry.second)
      expect opening == entry.real_cm[gate] and model.gates[gate].role is :main
      check_jam(model, gate, opening)
    }
    :given_up(gate, role, opening) => {
      check_stop(model, gate, entry.second)
      expect opening == entry.real_cm[gate] and role == model.gates[gate].role
      expect role is :backup or model.sketch.gates[gate].backup is none
      check_jam(model, gate, opening)
    }
    :went_silent(gate, span) => {
      check_stop(model, gate, entry.second)
      expect span == model.gates[gate].span and model.sketch.gates[gate].is_silent_at(entry.second)
    }
    :heard_again(gate, opening) => {
      expect opening == entry.real_cm[gate]
      expect not model.sketch.gates[gate].is_silent_at(entry.second)
    }
    :openings(columns) => {
      expect columns == model.columns() and columns != model.shown
      expect model.shown.is_empty() or is_whole_minute(entry.second) or model.is_over(entry.second)
    }
    :stage_ended(_, columns) => {
      expect model.closure is :staged and columns == model.columns()
      expect model.unstarted is some([])
    }
    :replanned(plan) => expect plan == model.best_plan() and plan != model.plan
    :forecast(_) | :report_delayed(_, _) | :water_arrived | :wait_over => {}
  }
}

// In each second, motors stop before any order is given.
fn check_stop(model: Model, gate: Size, second: Int) {
  if model.gates[gate].motor_on_since is not none { expect model.last_order_at != second }
}

// Only a drive that has really jammed is blamed.
fn check_jam(model: Model, gate: Size, opening: Cm) {
  built = model.sketch.gates[gate]
  drive = if model.gates[gate].role is :main { some(built.main) } else { built.backup }
  expect opening > model.gates[gate].span.low and drive?.reaches(opening - 1) == false
}

// During these seconds, in which there was no event, the plan was up to date, the row wasn't idle
// with a gate that could move, no gate waited for power that was there, no sensor came back
// unheard, and no openings that were due were left out.
fn check_quiet_seconds(model: Model, from: Int, until: Int) {
  if from < until {
    expect model.plan == model.best_plan()
    expect not model.is_still() or model.movable().is_empty()
  }

  expect every second in from..until { model.next_to_start(second) is none }
  if model.closure is :rolling and any second in from..until { is_whole_minute(second) } {
    expect model.shown == model.columns()
  }

  for at, gate in model.gates {
    if gate.is_silent {
      expect every second in from..until { model.sketch.gates[at].is_silent_at(second) }
    }
  }
}

fn is_whole_minute(second: Int) -> Bool { second >= 60 and second % 60 == 0 }

// The orders of this second aren't hasty in view of those that followed them, either.
fn check_short_orders(model: Model, second: Int) {
  for at, gate in model.gates {
    if gate.motor_on_since == second { expect not model.is_hasty(at, gate.span.low) }
  }
}

// Returns whether a stage is under way at the end of these entries, and a sensor has come back in
// it.
fn is_sensor_back_in_stage(entries: [Entry]) -> Bool {
  last_ended = entries.find_last_where(entry => entry.event is :stage_ended(_, _)) else 0
  since = entries[last_ended..]
  began = since.find_where(entry => entry.event is :ordered(_, _, _, _)) else return false
  since[began..].any(entry => entry.event is :heard_again(_, _))
}

fn check_last_line(trial: Trial, ends_silent: Bool) {
  expect trial.entries.count(entry => entry.event is :wait_over) == if ends_silent { 1 } else { 0 }
  if ends_silent {
    expect trial.entries.last() is some(last)
      and last.event is :wait_over
      and last.second == trial.ended_at
  }
}

// Every arrival is reported in the second that it's due, unless the timeline says that its sensor
// was silent or delayed it. No other delay is shown.
fn check_delays_are_shown(sketch: DrillSketch, trial: Trial) {
  row = sketch.drill().barrier.gates
  var due_at = Map<Size, Int>(), delay_count = 0
  for at, entry in trial.entries {
    match entry.event {
      :ordered(gate, role, from, to) => {
        drive = row[gate].drive(role) else panic("only a drive that's there gets an order")
        due_at[gate] = entry.second + travel_seconds(drive, from - to)
      }
      :went_silent(gate, _) => _ = due_at.swap_remove(gate)
      :arrived(gate, _) => if due_at.get(gate) is some(due) and due != entry.second {
        expect trial.entries[at - 1]
          == Entry { ..entry, event: :report_delayed(gate, entry.second - due) }
        expect every second in due..entry.second { sketch.gates[gate].is_silent_at(second) }
        delay_count += 1
      }
      else => {}
    }
  }

  expect trial.entries.count(entry => entry.event is :report_delayed(_, _)) == delay_count
}

// Gives each event its second, its step within that second and its place within that step.
fn check_order_within_seconds(trial: Trial) {
  expect trial.entries[0].event is :forecast(_) and trial.entries[1].event is :openings(_)
  var places = List<(Int, Int, Int)>()
  var next_report = Map<Size, (Int, Int)>()
  for at, entry in trial.entries[2..] {
    if entry.event is :ordered(gate, _, _, _) { next_report[gate] = (1, at) }
    if entry.event is :heard_again(gate, _) { next_report[gate] = (2, gate) }
    (step, place) = match entry.event {
      :arrived(gate, _)
        | :trying_backup(gate, _)
        | :given_up(gate, _, _)
        | :went_silent(gate, _)
        | :report_delayed(gate, _)
        | :heard_again(gate, _) => next_report[gate]
      :replanned(_) => (3, 0)
      :water_arrived => (4, 0)
      :ordered(_, _, _, _) => (5, 0)
      :openings(_) => (6, 0)
      :wait_over => (7, 0)
      :forecast(_) | :stage_ended(_, _) => panic("a rolling closure has one forecast and no stages")
    }

    places.push((entry.second, step, place))
  }

  expect places.is_sorted()
}

test "whatever goes wrong, a drill keeps every rule, and ends where its last plan says" (
  sketch: DrillSketch,
) {
  _ = run_safely(sketch, each(Closure.all))
}

test "the same holds when faults meet" {
  _ = run_safely(sketches.busy(each(0..300)), each(Closure.all))
}

test "and when the water arrives early, so that the waits decide when a drill ends" {
  _ = run_safely(DrillSketch { ..sketches.busy(each(0..300)), water_second: 1 }, each(Closure.all))
}

test "and when a site sets a shortest order" {
  _ = run_safely(sketches.sparing(each(0..300)), each(Closure.all))
}

test "and when sensors come back while gates wait for power" {
  _ = run_safely(sketches.flickering(each(0..300)), each(Closure.all))
}

test "and when the worker's patience outlasts most dropouts" {
  _ = run_safely(
    DrillSketch { ..sketches.busy(each(0..100)), patience_seconds: 100 },
    each(Closure.all),
  )
}

test "the busy drills reach the cases that they're there for" {
  closure = each(Closure.all)
  trials = List.filled_by(60, seed => sketches.busy(seed).run(closure))
  expect trials.any(trial => trial.ends_with(:stuck) and trial.ends_with(:unreported))
  expect trials.any(trial => {
    trial.ends_with(:unreported) and trial.entries.any(entry => entry.event is :heard_again(_, _))
  })

  expect trials.any(trial => {
    trial.real.openings_cm.max() == 0
      and trial.outcome.barrier.gates.any(gate => gate.role is :backup)
  })
}

fn Trial.ends_with(self, phase: Phase) -> Bool {
  @outcome.barrier.gates.any(gate => gate.phase == phase)
}

test "if every sensor comes back in time, each gate closes as far as it possibly could" (
  drawn: DrillSketch,
) {
  // No silence goes on past second 300, so either of these outlasts it.
  var sketch = each(
    DrillSketch { ..drawn, water_second: 300 },
    DrillSketch { ..drawn, sensor_wait_seconds: 300 },
  )

  for edit gate in sketch.gates {
    for edit quiet in gate.silences { quiet.seconds = quiet.seconds else 200 }
  }

  expect run_safely(sketch, each(Closure.all)).real.openings_cm
    == lowered(sketch, (at, opening) => sketch.gates[at].reaches(opening))
}

// Returns the openings that a drill leaves both ways, or none if it ends with a sensor silent.
fn check_same_ending(sketch: DrillSketch) -> List<Cm>? {
  staged = sketch.run(:staged)
  rolling = sketch.run(:rolling)
  if staged.ends_with(:unreported) or rolling.ends_with(:unreported) { return none }
  expect rolling.real.openings_cm == staged.real.openings_cm
  expect rolling.outcome.barrier.spans() == staged.outcome.barrier.spans()
  staged.real.openings_cm
}

test "with no sensor left silent, both closures leave the same openings" (sketch: DrillSketch) {
  _ = check_same_ending(sketch)
}

test "they do so when faults meet, and gates are left open" {
  is_sparing = each(false, true)
  endings = List.filled_by(200, seed => {
    check_same_ending(if is_sparing { sketches.sparing(seed) } else { sketches.busy(seed) })
  })

  expect endings.count(ending => ending is some(openings) and openings.max() != 0) >= 20
}
