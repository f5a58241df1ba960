import ./samples { site_with }

test "the columns fit the widest opening, so two numbers never run together" {
  printer = Printer(site_with([995, 1020, 1000]), shows_movements: false)
  openings = [
    Column { widest_cm: 995 },
    Column { widest_cm: 1020 },
    Column { widest_cm: 1000, mark: :silent },
  ]
  expect printer.describe(:stage_ended(1, openings)) == "Stage 1 done:    995  1020  1000?"
}

test "a gate that's starting, running or silent shows the top of its movement, and a mark" {
  site = site_with([40, 50, 60, 70])
  var known = Barrier(site)
  for gate in 0..3 { expect known.start(gate) is :ordered(_) }
  for gate in 1..3 { known.motor_running(gate) }
  known.motor_stopped(2)
  expect Printer(site, shows_movements: false).describe(:openings(columns(known)))
    == "Openings, cm:   40v 50v 60? 70"
}
