// Gates that stick, through the real main, with all that it prints.
import server/scenarios { CommandResult }
import ./commands { expect_result }
import ./samples { backup_drive, drill_with, jam, silence, site_named }

test "a stuck gate holds each neighbor open by that pair's own limit" with scenarios {
  var site = site_named(["West", "Mid", "East"], [60, 60, 60], available_kw: 200)
  site.gates[0].max_difference_to_next_cm = 10
  drill = drill_with(site, [jam("Mid", :main, 45)], arrives_at_second: 180)
  stdout = """
      0:00  Water at 300 cm is due at 3:00.
      0:00  Openings, cm:   60  60  60
      0:22  Stage 1 done:   50  50  40
      0:35  Mid sticks at 45 cm, and has no backup drive.
      0:35  New plan, to:   35  45  15
      0:44  Stage 2 done:   40  45  20
      0:51  Stage 3 done:   35  45  15

    Gate  Open to the water  Opening left  Widest gap to next  State
    West              35 cm         35 cm         10 of 10 cm  held by a neighbor
    Mid               45 cm         45 cm         30 of 30 cm  stuck
    East              15 cm         15 cm                      held by a neighbor

    Peak load: 150 of 200 kW.
    NOT CLOSED: 3 gates may still be open.

    """
  expect_result("drill.json", drill, CommandResult { exit_code: 1, stdout })
}

test "a gate whose jam was hidden by a silent sensor closes on its backup drive" with scenarios {
  var site = site_named(["West", "East"], [40, 40], available_kw: 200)
  site.gates[0].backup = backup_drive
  drill = drill_with(site, [silence("West", 0, 50), jam("West", :main, 35)], arrives_at_second: 180)
  stdout = """
      0:00  Water at 300 cm is due at 3:00.
      0:00  Openings, cm:   40  40
      0:00  West is ordered from 40 to 20 cm on its main drive.
      0:00  East is ordered from 40 to 20 cm on its main drive.
      0:22  East reports 20 cm.
      0:27  West's sensor is silent. It may be anywhere from 20 to 40 cm.
      0:27  New plan, to:   40  10
      0:27  Stage 1 done:   40? 20
      0:27  East is ordered from 20 to 10 cm on its main drive.
      0:39  East reports 10 cm.
      0:39  Stage 2 done:   40? 10
      0:50  West's sensor is back, and reports 35 cm.
      0:50  West sticks at 35 cm. Its backup drive will be tried.
      0:50  New plan, to:    0   0
      0:50  West is ordered from 35 to 15 cm on its backup drive.
      0:50  East is ordered from 10 to 5 cm on its main drive.
      0:57  East reports 5 cm.
      1:33  West reports 15 cm.
      1:33  Stage 3 done:   15   5
      1:33  West is ordered from 15 to 0 cm on its backup drive.
      1:33  East is ordered from 5 to 0 cm on its main drive.
      1:40  East reports 0 cm.
      2:06  West reports 0 cm.
      2:06  Stage 4 done:    0   0

    Gate  Open to the water  Opening left  Widest gap to next  State
    West               0 cm          0 cm         28 of 30 cm  closed at 2:06, on its backup drive
    East               0 cm          0 cm                      closed at 1:40

    Peak load: 100 of 200 kW.
    CLOSED IN TIME, with 0:54 to spare.

    """
  expect_result("-v drill.json", drill, CommandResult { exit_code: 0, stdout })
}

test "with no patience, a stuck gate is stopped at once, and a slow one isn't" with scenarios {
  var site = site_named(["West", "East"], [3, 20], available_kw: 200)
  site.patience_seconds = 0
  site.gates[0].main.cm_per_minute = 7
  drill = drill_with(site, [jam("East", :main, 15)], arrives_at_second: 180)
  stdout = """
      0:00  Water at 300 cm is due at 3:00.
      0:00  Openings, cm:    3  20
      0:00  West is ordered from 3 to 0 cm on its main drive.
      0:00  East is ordered from 20 to 0 cm on its main drive.
      0:08  East sticks at 15 cm, and has no backup drive.
      0:08  New plan, to:    0  15
      0:28  West reports 0 cm.
      0:28  Openings, cm:    0  15

    Gate  Open to the water  Opening left  Widest gap to next  State
    West               0 cm          0 cm         17 of 30 cm  closed at 0:28
    East              15 cm         15 cm                      stuck

    Peak load: 100 of 200 kW.
    NOT CLOSED: 1 gate may still be open.

    """
  expect_result("--rolling --verbose --speed 1000 -", drill, CommandResult { exit_code: 1, stdout })
}
