import ./barrier { Barrier }
import ./drill_clock { DrillClock, Turns }
import ./samples { drill_with, jam, silence, site_with }
import ./sketches { DrillSketch, Trial }
import ./worker { Closure }

// Runs a test as the only task on the drill's clock.
fn on_the_clock(scene: fn()) {
  drill_clock.together(0, _ => {}, scene)
}

// Starts a gate on its first step, with no regard for the other gates or for the power.
fn send(gate: Size) {
  var unaware = Barrier(site_with([100, 100]))
  :ordered(order) = take unaware.start(gate) else panic("a level gate can move")
  Gates.start(order)
}

with DrillClock = Turns(), Gates, Instruments = Simulator(drill_with(site_with([100, 100])))

test "a gate moves once its motor is up to speed, and halts where it was sent" {
  on_the_clock(() => {
    send(0)
    for (seconds, opening) in [(2, 100), (1, 99), (19, 80), (9, 80)] {
      drill_clock.sleep(seconds)
      expect Gates.position(0) == opening
    }
  })
}

test "a gate stays where it is when its motor is switched off" {
  on_the_clock(() => {
    send(0)
    drill_clock.sleep(7)
    Gates.stop(0)
    drill_clock.sleep(7)
    expect Gates.position(0) == 95
  })
}

test "the widest difference and the peak load are measured, even when nobody asks at the time" {
  on_the_clock(() => {
    send(0)
    drill_clock.sleep(8)
    send(1)
    drill_clock.sleep(60)
  })

  expect Instruments.measurements()
    == Measurements { openings_cm: [80, 80], widest_differences_cm: [8], peak_kw: 70 }
}

test "a motor draws its starting power until it's up to speed" {
  on_the_clock(() => {
    send(0)
    drill_clock.sleep(1)
    send(1)
  })

  expect Instruments.measurements().peak_kw == 100
}

test "a drive stops at the highest of its own jams, wherever that's listed" {
  var faults: List<Fault> = [
    jam("G1", :main, 85),
    jam("G1", :backup, 99),
    jam("G2", :main, 98),
    jam("G1", :main, 82),
  ]
  faults.insert(each(0..5), jam("G1", :main, 90))
  with Gates, Instruments = Simulator(drill_with(site_with([100, 100]), faults)) {
    on_the_clock(() => {
      send(0)
      drill_clock.sleep(60)
      expect Gates.position(0) == 90
    })
  }
}

test "a sensor is silent during each of its own silences, which may overlap or touch" {
  faults: List<Fault> = [
    silence("G1", 12),
    silence("G1", 2, 6),
    silence("G2", 0),
    silence("G1", 3, 4),
    silence("G1", 9, 10),
    silence("G1", 8, 9),
    silence("G1", 13, 14),
  ]

  with Gates, Instruments = Simulator(drill_with(site_with([100, 100]), faults)) {
    on_the_clock(
      () => for second in 0..20 {
        expect (Gates.position(0) is not none) == [0, 1, 6, 7, 10, 11].has(second)
        drill_clock.tick()
      }
    )
  }
}

// One run of a motor. `on` and `off` are the timeline's entries for its start and its stop.
data Movement { gate: Size, drive: Drive, on: Size, off: Size }

fn movements(site: Site, trial: Trial) -> List<Movement> {
  var found = List<Movement>()
  for on, entry in trial.entries {
    :ordered(gate, role, _, _) = entry.event else continue
    built = site.gates[gate]
    drive = if role is :main { built.main } else { built.backup else panic("it has a backup") }
    later = trial.entries[on..].find_where(next => match next.event {
      :arrived(at, _) | :trying_backup(at, _) | :given_up(at, _, _) | :went_silent(at, _) =>
        at == gate
      else => false
    })

    found.push(Movement { gate, drive, on, off: on + (later else panic("each motor is stopped")) })
  }

  found
}

// Works out from the timeline what the instruments should have measured.
fn check_measurements(sketch: DrillSketch, closure: Closure) {
  site = sketch.drill().barrier
  trial = sketch.run(closure)
  moves = movements(site, trial)

  var peak_kw = 0
  for at, entry in trial.entries {
    load_kw = moves.filter(move => move.on <= at < move.off).sum(move => {
      is_starting = entry.second < trial.entries[move.on].second + move.drive.start_seconds
      if is_starting { move.drive.start_kw } else { move.drive.run_kw }
    })

    peak_kw = max(peak_kw, load_kw)
  }

  var openings = site.gates.map(gate => gate.opening_cm)
  var widest = List.filled(site.gates.size - 1, 0)
  for second in 0..=trial.ended_at {
    for move in moves {
      start = trial.entries[move.on]
      stop = trial.entries[move.off]
      seconds_moving = second - start.second - move.drive.start_seconds
      if seconds_moving < 0 or second > stop.second { continue }
      unhindered = start.real_cm[move.gate] - seconds_moving * move.drive.cm_per_minute / 60
      openings[move.gate] = max(unhindered, stop.real_cm[move.gate])
    }

    for left, edit gap in widest { gap = max(gap, (openings[left] - openings[left + 1]).abs()) }
  }

  expect trial.real
    == Measurements { openings_cm: openings, widest_differences_cm: widest, peak_kw }
}

test "a whole drill's load and gaps are measured exactly" (sketch: DrillSketch) {
  check_measurements(sketch, each(Closure.all))
}

test "they're measured exactly when faults meet" {
  check_measurements(sketches.busy(each(0..100)), each(Closure.all))
}
