// Whole drills on generated barriers with generated faults, judged by the simulator's measurements.
import ./barrier { Span }
import ./drill { Drill, Fault }
import ./drill_clock { DrillClock, Turns }
import ./gates { Gates }
import ./samples { drill_with, jam, silence }
import ./simulator { Instruments, Simulator }
import ./site { Drive, Gate, Site }
import ./timeline { Event, Timeline }
import ./worker

type Few = Int where 1 <= it <= 40
type UpTo100 = Int where 0 <= it <= 100

data DriveSketch { speed: Few, start_seconds: Few, run_kw: Few, extra_kw: Few, jams_at: Few? }

data GateSketch {
  rise: Int,  // decides how its opening differs from the last gate's
  allowed_cm: Few,
  main: DriveSketch,
  backup: DriveSketch?,
  silent_from: UpTo100?,
  silent_for: Few,
}

type Sketches = List<GateSketch> where 1 <= it.size <= 6

data DrillSketch { gates: Sketches, step_cm: Few, spare_kw: UpTo100, patience_seconds: UpTo100 }

fn DriveSketch.drive(self) -> Drive {
  Drive {
    cm_per_minute: @speed * 7,
    start_kw: @run_kw + @extra_kw - 1,
    start_seconds: @start_seconds,
    run_kw: @run_kw,
  }
}

// Any barrier that a drill file could describe, on a small scale. Its power may be only just enough
// to start the largest motor.
fn DrillSketch.site(self) -> Site {
  var gates = List<Gate>(), opening = 50, largest_kw = 1
  for at, sketch in @gates {
    backup = sketch.backup?.drive()
    gates.push(Gate {
      name: "G{at}",
      opening_cm: opening,
      main: sketch.main.drive(),
      backup,
      max_difference_to_next_cm: sketch.allowed_cm,
    })

    opening = max(0, opening + sketch.rise % (sketch.allowed_cm + 1))
    largest_kw = max(largest_kw, max(sketch.main.drive().start_kw, backup?.start_kw else 0))
  }

  Site {
    available_kw: largest_kw + @spare_kw,
    max_difference_cm: 1,
    step_cm: @step_cm,
    patience_seconds: @patience_seconds,
    gates,
  }
}

fn DrillSketch.faults(self, sensors_return: Bool) -> List<Fault> {
  var faults = List<Fault>()
  for at, sketch in @gates {
    if sketch.main.jams_at is some(cm) { faults.push(jam("G{at}", :main, cm * 2)) }
    if sketch.backup?.jams_at is some(cm) { faults.push(jam("G{at}", :backup, cm * 2)) }
    if sketch.silent_from is some(from) {
      until: Int? = if sensors_return { from + sketch.silent_for * 5 } else { none }
      faults.push(silence("G{at}", from, until))
    }
  }

  faults
}

port Audit {
  real_when_water_came() -> List<Int>?
}

// Checks the timeline against the simulator as it's written.
shared type Auditor { at_water: List<Int>? = none }

Auditor is Timeline {
  fn record(edit self, take event: Event) {
    if event is :stage_ended(_, spans) { expect covers(spans, real_openings()) }
    if event is :water_arrived { @at_water = real_openings() }
  }
}

Auditor is Audit {
  fn real_when_water_came(self) -> List<Int>? { @at_water }
}

fn real_openings() -> List<Int> { Instruments.measurements().openings_cm.map(cm => Int(cm)) }

fn covers(spans: [Span], openings: [Int]) -> Bool {
  every gate, span in spans { span.low <= openings[gate] <= span.high }
}

// Runs a drill, checks the rules that hold whatever goes wrong, and returns the real openings.
fn run_safely(exercise: Drill) -> List<Int> {
  with Gates, Instruments = Simulator(exercise) {
    with Timeline, Audit = Auditor {} {
      outcome = worker.close_gates(exercise.barrier, exercise.water)
      real = Instruments.measurements()
      expect real.peak_kw <= exercise.barrier.available_kw
      for left, widest in real.widest_differences_cm {
        expect exercise.barrier.gates[left].max_difference_to_next_cm is some(allowed)
          and widest <= allowed
      }

      expect covers(outcome.barrier.spans(), real_openings())
      expect covers(outcome.open_to_water, Audit.real_when_water_came() else real_openings())
      for gate, closed_at in outcome.closed_at {
        if closed_at is not none { expect real.openings_cm[gate] == 0 }
      }

      real_openings()
    }
  }
}

// The slow and obvious way to close a barrier: lower any gate by 1 cm while that's possible.
fn best_openings(sketch: DrillSketch) -> List<Int> {
  var openings = sketch.site().gates.map(gate => Int(gate.opening_cm)), has_moved = true
  while has_moved {
    has_moved = false
    for at, gate in sketch.gates {
      lower = openings[at] - 1
      has_drive = gate.main.reaches(lower) or (gate.backup?.reaches(lower) else false)
      fits_left = at == 0 or openings[at - 1] - lower <= sketch.gates[at - 1].allowed_cm
      fits_right = at == openings.size - 1 or openings[at + 1] - lower <= gate.allowed_cm
      if has_drive and fits_left and fits_right {
        openings[at] = lower
        has_moved = true
      }
    }
  }

  openings
}

fn DriveSketch.reaches(self, opening: Int) -> Bool { opening >= (@jams_at else 0) * 2 }

with DrillClock = Turns()

test "whatever goes wrong, the gates stay close, the load stays low and the report is true" (
  sketch: DrillSketch,
  sensors_return: Bool,
  water_second: Few,
) {
  _ = run_safely(drill_with(sketch.site(), sketch.faults(sensors_return), water_second * 10))
}

test "if every sensor comes back in time, each gate closes as far as it possibly could" (
  sketch: DrillSketch,
) {
  exercise = drill_with(sketch.site(), sketch.faults(sensors_return: true), arrives_at_second: 300)
  expect run_safely(exercise) == best_openings(sketch)
}
