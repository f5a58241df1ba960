import ./barrier { Barrier }
import ./drill_clock { DrillClock, Turns }
import ./samples { drill_with, jam, silence, site_with }

// Runs a test as the only task on the drill's clock.
fn on_the_clock(scene: fn()) {
  drill_clock.together(0, _ => {}, scene)
}

// Starts a gate on its first step, with no regard for the other gates or for the power.
fn send(gate: Size) {
  var unaware = Barrier(site_with([100, 100]))
  :ordered(order) = take unaware.start(gate) else panic("a level gate can move")
  Gates.start(order)
}

with DrillClock = Turns(), Gates, Instruments = Simulator(drill_with(site_with([100, 100])))

test "a gate moves once its motor is up to speed, and halts where it was sent" {
  on_the_clock(() => {
    send(0)
    for (seconds, opening) in [(2, 100), (1, 99), (19, 80), (9, 80)] {
      drill_clock.sleep(seconds)
      expect Gates.position(0) == opening
    }
  })
}

test "a gate stays where it is when its motor is switched off" {
  on_the_clock(() => {
    send(0)
    drill_clock.sleep(7)
    Gates.stop(0)
    drill_clock.sleep(7)
    expect Gates.position(0) == 95
  })
}

test "the widest difference and the peak load are measured, even when nobody asks at the time" {
  on_the_clock(() => {
    send(0)
    drill_clock.sleep(8)
    send(1)
    drill_clock.sleep(60)
  })

  expect Instruments.measurements()
    == Measurements { openings_cm: [80, 80], widest_differences_cm: [8], peak_kw: 70 }
}

test "a motor draws its starting power until it's up to speed" {
  on_the_clock(() => {
    send(0)
    drill_clock.sleep(1)
    send(1)
  })

  expect Instruments.measurements().peak_kw == 100
}

test "a drive stops at the highest of its own jams, wherever that's listed" {
  var faults: List<Fault> = [
    jam("G1", :main, 85),
    jam("G1", :backup, 99),
    jam("G2", :main, 98),
    jam("G1", :main, 82),
  ]
  faults.insert(each(0..5), jam("G1", :main, 90))
  with Gates, Instruments = Simulator(drill_with(site_with([100, 100]), faults)) {
    on_the_clock(() => {
      send(0)
      drill_clock.sleep(60)
      expect Gates.position(0) == 90
    })
  }
}

test "a sensor is silent during each of its own silences, which may overlap or touch" {
  faults: List<Fault> = [
    silence("G1", 12),
    silence("G1", 2, 6),
    silence("G2", 0),
    silence("G1", 3, 4),
    silence("G1", 9, 10),
    silence("G1", 8, 9),
    silence("G1", 13, 14),
  ]

  with Gates, Instruments = Simulator(drill_with(site_with([100, 100]), faults)) {
    on_the_clock(
      () => for second in 0..20 {
        expect (Gates.position(0) is not none) == [0, 1, 6, 7, 10, 11].has(second)
        drill_clock.tick()
      }
    )
  }
}
