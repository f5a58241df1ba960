// Whole drills on generated barriers with generated faults, judged by the simulator's measurements.
import ./barrier { Phase, Span }
import ./site { Cm }
import ./sketches { DrillSketch, Trial }

fn covers(spans: [Span], openings: [Cm]) -> Bool {
  spans.size == openings.size
    and every gate, span in spans { span.low <= openings[gate] <= span.high }
}

// Runs a drill, and checks the rules that hold whatever goes wrong.
fn run_safely(sketch: DrillSketch) -> Trial {
  trial = sketch.run()
  expect trial.real.peak_kw <= sketch.drill().barrier.available_kw
  for left, widest in trial.real.widest_differences_cm { expect widest <= sketch.allowed_cm(left) }
  for entry in trial.entries {
    if entry.event is :stage_ended(_, spans) { expect covers(spans, entry.real_cm) }
  }

  expect covers(trial.outcome.barrier.spans(), trial.real.openings_cm)
  expect covers(trial.outcome.open_to_water, trial.open_to_water(sketch.water_second))
  for gate, closed_at in trial.outcome.closed_at {
    if closed_at is not none { expect trial.real.openings_cm[gate] == 0 }
  }

  trial
}

// The slow and obvious way to close a barrier: lower any gate by 1 cm while that's possible.
fn best_openings(sketch: DrillSketch) -> List<Cm> {
  var openings = sketch.drill().barrier.gates.map(gate => gate.opening_cm), has_moved = true
  while has_moved {
    has_moved = false
    for at, gate in sketch.gates {
      lower = openings[at] - 1
      has_drive = gate.main.reaches(lower) or (gate.backup?.reaches(lower) else false)
      fits_left = at == 0 or openings[at - 1] - lower <= sketch.allowed_cm(at - 1)
      fits_right = at == openings.size - 1 or openings[at + 1] - lower <= sketch.allowed_cm(at)
      if has_drive and fits_left and fits_right {
        openings[at] = lower
        has_moved = true
      }
    }
  }

  openings
}

test "whatever goes wrong, the gates stay close, the load stays low and the outcome is true" (
  sketch: DrillSketch,
) {
  _ = run_safely(sketch)
}

test "the same holds when faults meet" { _ = run_safely(sketches.busy(each(0..300))) }

test "the busy drills reach the cases that they're there for" {
  trials = List.filled_by(60, seed => sketches.busy(seed).run())
  expect trials.any(trial => trial.ends_with(:stuck) and trial.ends_with(:unreported))
  expect trials.any(trial => {
    trial.ends_with(:unreported) and trial.entries.any(entry => entry.event is :heard_again(_, _))
  })

  expect trials.any(trial => {
    trial.real.openings_cm.max() == 0
      and trial.outcome.barrier.gates.any(gate => gate.role is :backup)
  })
}

fn Trial.ends_with(self, phase: Phase) -> Bool {
  @outcome.barrier.gates.any(gate => gate.phase == phase)
}

test "if every sensor comes back in time, each gate closes as far as it possibly could" (
  drawn: DrillSketch,
) {
  var sketch = DrillSketch { ..drawn, water_second: 300 }
  for edit gate in sketch.gates {
    for edit quiet in gate.silences { quiet.seconds = quiet.seconds else 200 }
  }

  expect run_safely(sketch).real.openings_cm == best_openings(sketch)
}
