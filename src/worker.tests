import ./drill { Drill, Fault }
import ./drill_clock { DrillClock, Turns }
import ./samples { drill_with, jam, silence, site_with }
import ./simulator { Instruments, Measurements, Simulator }
import ./site { Cm, Drive }
import ./timeline { Event }

shared type Recorder { events: List<(Int, Event)> = [] }

Recorder is Timeline {
  fn record(edit self, take event: Event) { @events.push((drill_clock.now(), event)) }
}

with DrillClock = Turns(), Timeline = Recorder {}

data Run { spans: List<Span>, real: Measurements, seconds: Int }

fn run(exercise: Drill, closure: Closure = :staged) -> Run {
  with Gates, Instruments = Simulator(exercise) {
    spans = close_gates(exercise.barrier, exercise.water, closure).barrier.spans()
    Run { spans, real: Instruments.measurements(), seconds: drill_clock.now() }
  }
}

// Returns the second and the gate of each order.
fn starts() -> List<(Int, Int)> {
  Timeline.events.filter_map(((second, event)) => {
    if event is :ordered(gate, _, _, _) { (second, Int(gate)) } else { none }
  })
}

test "with power to spare, the gates move together" {
  outcome = run(drill_with(site_with([40, 40, 40])))
  expect starts() == [(0, 0), (0, 1), (0, 2), (22, 0), (22, 1), (22, 2)]
  expect outcome.seconds == 44
  expect outcome.real
    == Measurements { openings_cm: [0, 0, 0], widest_differences_cm: [0, 0], peak_kw: 150 }
}

// Each motor takes 50 kW for 2 seconds, and then 20 kW for 20 seconds.
test "short of power, the gates' tasks take turns, however they're scheduled" {
  outcome = simulate(only: [], () => run(drill_with(site_with([20, 20, 20], available_kw: 70))))
  expect starts() == [(0, 0), (2, 1), (22, 2)]
  expect outcome.real
    == Measurements { openings_cm: [0, 0, 0], widest_differences_cm: [2, 20], peak_kw: 70 }
}

// The movements take 42, 32, 26, 22 and 12 seconds. G2 and G5 each need all the power, which is
// first free when G4 stops, at second 48.
test "power that comes free goes at once to the longest movement that it's enough for" {
  var site = site_with([20, 20, 20, 20, 20], available_kw: 70)
  for gate, (cm_per_minute, kw) in [(30, 50), (40, 70), (50, 20), (60, 20), (120, 70)] {
    site.gates[gate].main = Drive { cm_per_minute, start_kw: kw, start_seconds: 2, run_kw: kw }
  }

  _ = run(drill_with(site))
  expect starts() == [(0, 0), (0, 2), (26, 3), (48, 1), (80, 4)]
}

test "starting power is held for all of a long start" {
  start_seconds = each(1, 41, 1000)
  var site = site_with([20, 20], available_kw: 70)
  for edit gate in site.gates { gate.main.start_seconds = start_seconds }
  expect run(drill_with(site)).real.peak_kw == 70
  expect starts() == [(0, 0), (start_seconds, 1)]
}

// The main drives are both stopped by second 10.
test "a backup drive's starting power is held for its own start time" {
  var site = site_with([20, 20], available_kw: 70)
  for edit gate in site.gates { gate.backup = Drive { ..gate.main, start_seconds: 90 } }
  outcome = run(drill_with(site, [jam("G1", :main, 20), jam("G2", :main, 20)]))
  expect starts() == [(0, 0), (2, 1), (10, 0), (100, 1)]
  expect outcome.real.peak_kw == 70
}

test "a step that's longer than the allowed difference is cut short" {
  var site = site_with([50, 50], available_kw: 50)
  site.step_cm = 500
  outcome = run(drill_with(site))
  expect outcome.real.openings_cm == [0, 0] and outcome.real.widest_differences_cm == [30]
}

test "a barrier that's already closed gets no orders" {
  expect run(drill_with(site_with([0, 0]))).seconds == 0
  expect starts().is_empty()
}

// Returns the events that are about a fault, each with its second.
fn incidents() -> List<(Int, Event)> {
  Timeline.events.filter(((_, event)) => {
    event is :trying_backup(_, _) | :given_up(_, _, _) | :went_silent(_, _) | :heard_again(_, _)
  })
}

// G1 should reach 34 cm after 2 + 6 seconds, and gets 5 more.
test "a gate that sticks is stopped early, and closes on its backup drive" {
  outcome = run(drill_with(site_with([40, 40]), [jam("G1", :main, 35)]))
  expect incidents() == [(13, :trying_backup(0, 35))]
  expect Timeline.events.has((22, :ordered(0, :backup, 35, 15)))
  expect outcome.real.openings_cm == [0, 0]
}

test "a stuck gate's motor is left on for the drill's own patience" {
  var site = site_with([40])
  site.patience_seconds = each(0, 1, 100)
  _ = run(drill_with(site, [jam("G1", :main, 35)]))
  expect incidents() == [(8 + site.patience_seconds, :trying_backup(0, 35))]
}

// G2 should reach 24 cm after 2 + 16 seconds, and gets 5 more, which ends the first stage.
test "a slow backup drive gets power ahead of a faster main one" {
  _ = run(drill_with(site_with([40, 40]), [jam("G2", :main, 25)]))
  expect starts()[..4] == [(0, 0), (0, 1), (23, 1), (23, 0)]
}

test "a gate is given up when its backup drive can't move it either" {
  outcome = run(drill_with(site_with([40, 40]), [jam("G1", :main, 35), jam("G1", :backup, 99)]))
  expect incidents() == [(13, :trying_backup(0, 35)), (32, :given_up(0, :backup, 35))]
  expect outcome.real.openings_cm == [35, 5]
}

test "a gate with no backup drive is given up at once" {
  var site = site_with([40])
  site.gates[0].backup = none
  expect run(drill_with(site, [jam("G1", :main, 35)])).real.openings_cm == [35]
  expect incidents() == [(13, :given_up(0, :main, 35))]
}

test "a very slow gate isn't mistaken for a stuck one, even with no patience" {
  var site = site_with([25])
  site.patience_seconds = 0
  site.gates[0].main.cm_per_minute = each(1, 7, 59)
  expect run(drill_with(site)).real.openings_cm == [0]
  expect incidents().is_empty()
}

test "neighbors stay within reach of the top of a silent gate's movement" {
  outcome = run(drill_with(site_with([100, 100, 100]), [silence("G1", 10)]))
  expect incidents() == [(27, :went_silent(0, Span { low: 80, high: 100 }))]
  expect outcome.spans.map(span => (span.low, span.high)) == [(80, 100), (70, 70), (40, 40)]
  expect outcome.seconds == 600  // The worker listened until the water came.
}

test "that's safe even if the silent gate never moved" {
  outcome = run(drill_with(site_with([100, 100]), [silence("G1", 0), jam("G1", :main, 100)]))
  expect outcome.real.openings_cm == [100, 70] and outcome.real.widest_differences_cm == [30]
}

test "closing goes on when a sensor comes back" {
  outcome = run(drill_with(site_with([100, 100]), [silence("G1", 10, 200)]))
  expect incidents().last() == (200, :heard_again(0, 80))
  expect outcome.real.openings_cm == [0, 0]
}

test "a jam that a silent sensor hid is found when it comes back" {
  outcome = run(drill_with(site_with([100, 100]), [silence("G1", 0, 30), jam("G1", :main, 90)]))
  expect incidents()[1..] == [(30, :heard_again(0, 90)), (30, :trying_backup(0, 90))]
  expect outcome.real.openings_cm == [0, 0]
}

test "a silence in the middle of a movement holds nothing up" {
  expect run(drill_with(site_with([20]), [silence("G1", 3, 21)])).seconds == 22
  expect incidents().is_empty()
}

// G1 reports at second 4, and then rests until G2 ends the stage.
test "a sensor that fails at rest isn't missed until its gate's next movement ends" {
  var site = site_with([60, 60])
  site.gates[0].main.cm_per_minute = 600
  outcome = run(drill_with(site, [silence("G1", 10)]))
  expect Timeline.events.has((22, :ordered(0, :main, 40, 20)))
  expect incidents() == [(31, :went_silent(0, Span { low: 20, high: 40 }))]
  expect outcome.real.openings_cm == [20, 10]
}

test "a gate that has reported that it's shut still counts as shut when its sensor fails" {
  outcome = run(drill_with(site_with([5, 20]), [silence("G1", 10)]))
  expect outcome.spans[0] == Span { low: 0, high: 0 } and incidents().is_empty()
}

// Runs a drill in which the water arrives at second 30, and the second stage begins at second 22.
// A sensor that fails during that stage is missed at second 49.
fn run_late(openings: [Cm], sensor_wait_seconds: Int, faults: List<Fault>) -> Run {
  site = Site { ..site_with(openings), sensor_wait_seconds }
  run(drill_with(site, faults, arrives_at_second: 30))
}

test "with a wait of 0, a silent sensor isn't waited for once the water has arrived" {
  outcome = run_late([100], 0, [silence("G1", 44, 50)])
  expect outcome.seconds == 49 and outcome.spans == [Span { low: 60, high: 80 }]
}

test "a sensor that never comes back gets its whole wait, and its gate may still be anywhere" {
  wait = each(1, 300, 86_400)
  outcome = run_late([40], wait, [silence("G1", 42)])
  expect outcome.seconds == 49 + wait and outcome.spans == [Span { low: 0, high: 20 }]
}

test "a sensor that's back in the last second of its wait is heard" {
  expect run_late([60], 10, [silence("G1", 42, 59)]).spans == [Span { low: 0, high: 0 }]
  expect incidents().last() == (59, :heard_again(0, 20))
}

// G1 is missed at second 49, heard at 55, and missed again at 82.
test "a sensor that falls silent again gets a whole new wait" {
  expect run_late([60], 100, [silence("G1", 42, 55), silence("G1", 56)]).seconds == 182
}

// G1 is missed at second 27 and G2, which G1 then holds at 70 cm, at second 44.
test "a sensor is listened for after its own wait, while another's goes on" {
  _ = run_late([100, 100], 20, [silence("G1", 0, 60), silence("G2", 30)])
  expect incidents().has((60, :heard_again(0, 80)))
}

test "the wait of a sensor that has come back doesn't keep the drill going" {
  expect run_late([100, 100], 20, [silence("G1", 0), silence("G2", 30, 50)]).seconds == 50
}

fn plans() -> List<List<Cm>> {
  Timeline.events.filter_map(((_, event)) => if event is :replanned(plan) { plan } else { none })
}

fn stuck_at(gate: Str, opening: Cm) -> List<Fault> {
  [jam(gate, :main, opening), jam(gate, :backup, opening)]
}

test "the others close in steps on both sides of a stuck gate, as the new plan says" {
  var site = site_with([100, 100, 100, 100, 100, 100])
  site.gates[1].max_difference_to_next_cm = 10
  outcome = run(drill_with(site, stuck_at("G3", 75)))
  expect plans() == [[35, 65, 75, 45, 15, 0]]
  expect outcome.real.openings_cm == [35, 65, 75, 45, 15, 0]
}

test "the plan changes with each gate that's given up or heard from again" {
  faults = stuck_at("G1", 85) + [silence("G4", 50, 300)]
  outcome = run(drill_with(site_with([100, 100, 100, 100]), faults))
  expect plans() == [[85, 55, 25, 0], [85, 55, 30, 60], [85, 55, 25, 0]]
  expect outcome.real.openings_cm == [85, 55, 25, 0]
}

// Only one motor can be on. When G1's sensor comes back, G2 is waiting for the slow G3 to stop.
test "a sensor that comes back during a stage changes the plan before a neighbor goes further" {
  var site = site_with([100, 100, 100], available_kw: 50)
  site.gates[2].main.cm_per_minute = 20
  _ = run(drill_with(site, [silence("G1", 0, 130)]))
  expect plans() == [[100, 70, 40], [0, 0, 0]]
  expect Timeline.events.has((173, :ordered(1, :main, 80, 60)))
  expect Timeline.events.has((130, :replanned([0, 0, 0])))
}

test "rolling, the gates' tasks share the power in the same way, however they're scheduled" {
  exercise = drill_with(site_with([40, 40, 40], available_kw: 70))
  outcome = simulate(only: [], () => run(exercise, :rolling))
  expect starts() == [(0, 0), (2, 1), (22, 2), (24, 0), (44, 1), (46, 2)]
  expect outcome.real
    == Measurements { openings_cm: [0, 0, 0], widest_differences_cm: [20, 20], peak_kw: 70 }
}

test "rolling, a sensor that's back frees its gate and its neighbor in that same second" {
  _ = run(drill_with(site_with([100, 100]), [silence("G1", 10, 200)]), :rolling)
  expect starts()[..5] == [(0, 0), (0, 1), (22, 1), (200, 0), (200, 1)]
}

// Only one motor can be on, so each start adds its 2 seconds.
test "rolling can take more starts, and so more time" {
  (closure, start_count, seconds) = each((Closure.staged, 4, 208), (Closure.rolling, 5, 210))
  var site = Site { ..site_with([80, 60], available_kw: 50), step_cm: 40 }
  site.gates[1].main.cm_per_minute = 30
  expect run(drill_with(site), closure).seconds == seconds
  expect starts().size == start_count
}

fn openings_shown_at() -> List<Int> {
  Timeline.events.filter_map(((second, event)) => if event is :openings(_) { second } else { none })
}

test "rolling, a barrier that's already closed is shown once" {
  expect run(drill_with(site_with([0, 0])), :rolling).seconds == 0
  expect openings_shown_at() == [0]
}

// G1 is ordered to 30 cm at second 0, and to 20 cm on its backup at 70. It shows as 40v at both 60
// and 120, while G2 is stuck at 50 cm.
test "rolling, openings that would read the same are left out, even if an order has changed" {
  var site = site_with([40, 60])
  site.gates[0].main.start_seconds = 64
  site.gates[0].backup = site.gates[0].main
  _ = run(drill_with(site, stuck_at("G2", 50) + [jam("G1", :main, 40)]), :rolling)
  expect Timeline.events.has((0, :ordered(0, :main, 40, 30)))
  expect Timeline.events.has((70, :ordered(0, :backup, 40, 20)))
  expect openings_shown_at() == [0, 60, 154]
}
