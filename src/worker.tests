import ./barrier { Span }
import ./drill { Drill }
import ./drill_clock { DrillClock, Turns }
import ./samples { drill_with, site_with }
import ./simulator { Instruments, Measurements, Simulator }
import ./timeline { Event }

shared type Recorder { events: List<(Int, Event)> = [] }

Recorder is Timeline {
  fn record(edit self, take event: Event) { @events.push((drill_clock.now(), event)) }
}

with DrillClock = Turns(), Timeline = Recorder {}

data Run { spans: List<Span>, real: Measurements, seconds: Int }

fn run(exercise: Drill) -> Run {
  with Gates, Instruments = Simulator(exercise) {
    spans = close_gates(exercise.barrier).spans()
    Run { spans, real: Instruments.measurements(), seconds: drill_clock.now() }
  }
}

// Returns the second and the gate of each order.
fn starts() -> List<(Int, Int)> {
  Timeline.events.filter_map(((second, event)) => {
    if event is :ordered(gate, _, _) { (second, Int(gate)) } else { none }
  })
}

test "with power to spare, the gates move together" {
  outcome = run(drill_with(site_with([40, 40, 40])))
  expect starts() == [(0, 0), (0, 1), (0, 2), (22, 0), (22, 1), (22, 2)]
  expect outcome.seconds == 44
  expect outcome.real
    == Measurements { openings_cm: [0, 0, 0], widest_differences_cm: [0, 0], peak_kw: 150 }
}

// Each motor takes 50 kW for 2 seconds, and then 20 kW for 20 seconds.
test "short of power, the gates' tasks take turns, however they're scheduled" {
  outcome = simulate(only: [], () => run(drill_with(site_with([20, 20, 20], available_kw: 70))))
  expect starts() == [(0, 0), (2, 1), (22, 2)]
  expect outcome.real
    == Measurements { openings_cm: [0, 0, 0], widest_differences_cm: [2, 20], peak_kw: 70 }
}

test "a step that's longer than the allowed difference is cut short" {
  var site = site_with([50, 50], available_kw: 50)
  site.step_cm = 500
  outcome = run(drill_with(site))
  expect outcome.real.openings_cm == [0, 0] and outcome.real.widest_differences_cm == [30]
}

test "a barrier that's already closed gets no orders" {
  expect run(drill_with(site_with([0, 0]))).seconds == 0
  expect Timeline.events.is_empty()
}
