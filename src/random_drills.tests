// Whole drills on generated barriers with generated faults.
import ./barrier { Phase }
import ./drill_checks { run_safely }
import ./site { Cm }
import ./sketches { DrillSketch, Trial }
import ./slow_model { lowered }
import ./worker { Closure }

test "whatever goes wrong, a drill keeps every rule, and ends where its last plan says" (
  sketch: DrillSketch,
) {
  _ = run_safely(sketch, each(Closure.all))
}

test "the same holds when faults meet" {
  _ = run_safely(sketches.busy(each(0..300)), each(Closure.all))
}

test "and when the water arrives early, so that the waits decide when a drill ends" {
  _ = run_safely(DrillSketch { ..sketches.busy(each(0..300)), water_second: 1 }, each(Closure.all))
}

test "and when a site sets a shortest order" {
  _ = run_safely(sketches.sparing(each(0..300)), each(Closure.all))
}

test "and when sensors come back while gates wait for power" {
  _ = run_safely(sketches.flickering(each(0..300)), each(Closure.all))
}

test "and when the worker's patience outlasts most dropouts" {
  _ = run_safely(
    DrillSketch { ..sketches.busy(each(0..100)), patience_seconds: 100 },
    each(Closure.all),
  )
}

test "the busy drills reach the cases that they're there for" {
  closure = each(Closure.all)
  trials = List.filled_by(60, seed => sketches.busy(seed).run(closure))
  expect trials.any(trial => trial.ends_with(:stuck) and trial.ends_with(:unreported))
  expect trials.any(trial => {
    trial.ends_with(:unreported) and trial.entries.any(entry => entry.event is :heard_again(_, _))
  })

  expect trials.any(trial => {
    trial.real.openings_cm.max() == 0
      and trial.outcome.barrier.gates.any(gate => gate.role is :backup)
  })
}

fn Trial.ends_with(self, phase: Phase) -> Bool {
  @outcome.barrier.gates.any(gate => gate.phase == phase)
}

test "if every sensor comes back in time, each gate closes as far as it possibly could" (
  drawn: DrillSketch,
) {
  // No silence goes on past second 300, so either of these outlasts it.
  var sketch = each(
    DrillSketch { ..drawn, water_second: 300 },
    DrillSketch { ..drawn, sensor_wait_seconds: 300 },
  )

  for edit gate in sketch.gates {
    for edit quiet in gate.silences { quiet.seconds = quiet.seconds else 200 }
  }

  expect run_safely(sketch, each(Closure.all)).real.openings_cm
    == lowered(sketch, (at, opening) => sketch.gates[at].reaches(opening))
}

// Returns the openings that a drill leaves both ways, or none if it ends with a sensor silent.
fn check_same_ending(sketch: DrillSketch) -> List<Cm>? {
  staged = sketch.run(:staged)
  rolling = sketch.run(:rolling)
  if staged.ends_with(:unreported) or rolling.ends_with(:unreported) { return none }
  expect rolling.real.openings_cm == staged.real.openings_cm
  expect rolling.outcome.barrier.spans() == staged.outcome.barrier.spans()
  staged.real.openings_cm
}

test "with no sensor left silent, both closures leave the same openings" (sketch: DrillSketch) {
  _ = check_same_ending(sketch)
}

test "they do so when faults meet, and gates are left open" {
  is_sparing = each(false, true)
  endings = List.filled_by(200, seed => {
    check_same_ending(if is_sparing { sketches.sparing(seed) } else { sketches.busy(seed) })
  })

  expect endings.count(ending => ending is some(openings) and openings.max() != 0) >= 20
}
