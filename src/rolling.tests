// Rolling closures, through the real main, with all that it prints.
import server/scenarios { CommandResult }
import ./commands { expect_closing, expect_result }
import ./samples { backup_drive, drill_with, heavy_site, jam, main_drive, silence, site_named }
import ./site { Cm, Drive, Site }

fn two_gates(openings: [Cm]) -> Site { site_named(["West", "East"], openings, available_kw: 100) }

fn three_gates(openings: [Cm], available_kw: Int) -> Site {
  site_named(["West", "Mid", "East"], openings, available_kw)
}

test "short of power, a rolling closure is in time" with scenarios {
  drill = drill_with(three_gates([40, 40, 40], available_kw: 70), arrives_at_second: 80)
  stdout = """
      0:00  Water at 300 cm is due at 1:20.
      0:00  Openings, cm:   40  40  40
      0:00  West is ordered from 40 to 20 cm on its main drive.
      0:02  Mid is ordered from 40 to 20 cm on its main drive.
      0:22  West reports 20 cm.
      0:22  East is ordered from 40 to 20 cm on its main drive.
      0:24  Mid reports 20 cm.
      0:24  West is ordered from 20 to 0 cm on its main drive.
      0:44  East reports 20 cm.
      0:44  Mid is ordered from 20 to 0 cm on its main drive.
      0:46  West reports 0 cm.
      0:46  East is ordered from 20 to 0 cm on its main drive.
      1:00  Openings, cm:    0  20v 20v
      1:06  Mid reports 0 cm.
      1:08  East reports 0 cm.
      1:08  Openings, cm:    0   0   0

    Gate  Open to the water  Opening left  Widest gap to next  State
    West               0 cm          0 cm         20 of 30 cm  closed at 0:46
    Mid                0 cm          0 cm         20 of 30 cm  closed at 1:06
    East               0 cm          0 cm                      closed at 1:08

    Peak load: 70 of 70 kW.
    CLOSED IN TIME, with 0:12 to spare.

    """
  expect_result("--rolling -v drill.json", drill, CommandResult { exit_code: 0, stdout })
}

test "the same drill is late in stages" with scenarios {
  drill = drill_with(three_gates([40, 40, 40], available_kw: 70), arrives_at_second: 80)
  stdout = """
      0:00  Water at 300 cm is due at 1:20.
      0:00  Openings, cm:   40  40  40
      0:44  Stage 1 done:   20  20  20
      1:20  The water arrives.
      1:28  Stage 2 done:    0   0   0

    Gate  Open to the water  Opening left  Widest gap to next  State
    West               0 cm          0 cm          2 of 30 cm  closed at 1:06
    Mid                0 cm          0 cm         20 of 30 cm  closed at 1:08
    East         0 to 20 cm          0 cm                      closed at 1:28

    Peak load: 70 of 70 kW.
    CLOSED LATE, 0:08 after the water arrived.

    """
  expect_result("drill.json", drill, CommandResult { exit_code: 1, stdout })
}

test "a slow gate only holds up its neighbor, and openings that repeat are left out"
    with scenarios {
  var site = three_gates([60, 60, 60], available_kw: 200)
  site.gates[0].main.cm_per_minute = 8
  drill = drill_with(site, arrives_at_second: 200)
  stdout = """
      0:00  Water at 300 cm is due at 3:20.
      0:00  Openings, cm:   60  60  60
      1:00  Openings, cm:   60v 30  20v
      2:00  Openings, cm:   60v 30   0
      3:00  Openings, cm:   40v 10   0
      3:20  The water arrives.
      6:00  Openings, cm:   20v  0   0
      7:36  Openings, cm:    0   0   0

    Gate  Open to the water  Opening left  Widest gap to next  State
    West        20 to 40 cm          0 cm         28 of 30 cm  closed at 7:36
    Mid               10 cm          0 cm         30 of 30 cm  closed at 5:16
    East               0 cm          0 cm                      closed at 1:06

    Peak load: 150 of 200 kW.
    CLOSED LATE, 4:16 after the water arrived.

    """
  expect_result("--rolling drill.json", drill, CommandResult { exit_code: 1, stdout })
}

test "a small motor starts ahead of one that doesn't fit" with scenarios {
  var site = three_gates([30, 20, 10], available_kw: 60)
  site.gates[1].main.cm_per_minute = 30
  site.gates[2].main = Drive { ..main_drive, start_kw: 10, run_kw: 5 }
  drill = drill_with(site, arrives_at_second: 120)
  stdout = """
      0:00  Water at 300 cm is due at 2:00.
      0:00  Openings, cm:   30  20  10
      0:00  Mid is ordered from 20 to 0 cm on its main drive.
      0:00  East is ordered from 10 to 0 cm on its main drive.
      0:12  East reports 0 cm.
      0:42  Mid reports 0 cm.
      0:42  West is ordered from 30 to 10 cm on its main drive.
      1:00  Openings, cm:   30v  0   0
      1:04  West reports 10 cm.
      1:04  West is ordered from 10 to 0 cm on its main drive.
      1:16  West reports 0 cm.
      1:16  Openings, cm:    0   0   0

    Gate  Open to the water  Opening left  Widest gap to next  State
    West               0 cm          0 cm         30 of 30 cm  closed at 1:16
    Mid                0 cm          0 cm         15 of 30 cm  closed at 0:42
    East               0 cm          0 cm                      closed at 0:12

    Peak load: 60 of 60 kW.
    CLOSED IN TIME, with 0:44 to spare.

    """
  expect_result("--rolling -v drill.json", drill, CommandResult { exit_code: 0, stdout })
}

test "a backup is tried at once, and then the new plan decides who gets power" with scenarios {
  var site = three_gates([40, 40, 30], available_kw: 50)
  site.max_difference_cm = 20
  site.gates[0].backup = backup_drive
  faults = [jam("West", :main, 35), jam("West", :backup, 35)]
  drill = drill_with(site, faults, arrives_at_second: 200)
  stdout = """
      0:00  Water at 300 cm is due at 3:20.
      0:00  Openings, cm:   40  40  30
      0:00  West is ordered from 40 to 20 cm on its main drive.
      0:13  West sticks at 35 cm. Its backup drive will be tried.
      0:13  West is ordered from 35 to 20 cm on its backup drive.
      0:23  West sticks at 35 cm on its backup drive too.
      0:23  New plan, to:   35  15   0
      0:23  East is ordered from 30 to 20 cm on its main drive.
      0:35  East reports 20 cm.
      0:35  Mid is ordered from 40 to 20 cm on its main drive.
      0:57  Mid reports 20 cm.
      0:57  East is ordered from 20 to 0 cm on its main drive.
      1:00  Openings, cm:   35  20  20v
      1:19  East reports 0 cm.
      1:19  Mid is ordered from 20 to 15 cm on its main drive.
      1:26  Mid reports 15 cm.
      1:26  Openings, cm:   35  15   0

    Gate  Open to the water  Opening left  Widest gap to next  State
    West              35 cm         35 cm         20 of 20 cm  stuck
    Mid               15 cm         15 cm         20 of 20 cm  held by a neighbor
    East               0 cm          0 cm                      closed at 1:19

    Peak load: 50 of 50 kW.
    NOT CLOSED: 2 gates may still be open.

    """
  expect_result("--rolling -v drill.json", drill, CommandResult { exit_code: 1, stdout })
}

test "reports, a new plan and the water come before a second's orders" with scenarios {
  site = Site { ..two_gates([40, 60]), max_difference_cm: 40 }
  drill = drill_with(site, [silence("West", 10, 30)], arrives_at_second: 44)
  stdout = """
      0:00  Water at 300 cm is due at 0:44.
      0:00  Openings, cm:   40  60
      0:00  East is ordered from 60 to 40 cm on its main drive.
      0:00  West is ordered from 40 to 20 cm on its main drive.
      0:22  East reports 40 cm.
      0:22  East is ordered from 40 to 20 cm on its main drive.
      0:27  West's sensor is silent. It may be anywhere from 20 to 40 cm.
      0:27  New plan, to:   40   0
      0:30  West's sensor is back, and reports 20 cm.
      0:30  West reports 20 cm.
      0:30  New plan, to:    0   0
      0:30  West is ordered from 20 to 0 cm on its main drive.
      0:44  East reports 20 cm.
      0:44  The water arrives.
      0:44  East is ordered from 20 to 0 cm on its main drive.
      0:52  West reports 0 cm.
      1:00  Openings, cm:    0  20v
      1:06  East reports 0 cm.
      1:06  Openings, cm:    0   0

    Gate  Open to the water  Opening left  Widest gap to next  State
    West         0 to 20 cm          0 cm         20 of 40 cm  closed at 0:52
    East              20 cm          0 cm                      closed at 1:06

    Peak load: 100 of 100 kW.
    CLOSED LATE, 0:22 after the water arrived.

    """
  expect_result("--rolling -v drill.json", drill, CommandResult { exit_code: 1, stdout })
}

test "a silent sensor gets its whole wait" with scenarios {
  site = Site { ..two_gates([60, 60]), sensor_wait_seconds: 60 }
  drill = drill_with(site, [silence("West", 42)], arrives_at_second: 100)
  stdout = """
      0:00  Water at 300 cm is due at 1:40.
      0:00  Openings, cm:   60  60
      0:49  West's sensor is silent. It may be anywhere from 20 to 40 cm.
      0:49  New plan, to:   40  10
      1:00  Openings, cm:   40? 10
      1:40  The water arrives.
      1:49  The wait for silent sensors is over.

    Gate  Open to the water  Opening left  Widest gap to next  State
    West        20 to 40 cm   20 to 40 cm         10 of 30 cm  sensor silent, really at 20 cm
    East              10 cm         10 cm                      held by a neighbor

    Peak load: 100 of 100 kW.
    NOT CLOSED: 2 gates may still be open.

    """
  expect_result("--rolling drill.json", drill, CommandResult { exit_code: 1, stdout })
}

test "movements end in the order in which their motors started" with scenarios {
  var site = Site { ..two_gates([26, 28]), max_difference_cm: 60, step_cm: 60 }
  for edit gate in site.gates {
    gate.main = Drive { cm_per_minute: 30, start_kw: 60, start_seconds: 4, run_kw: 20 }
  }

  drill = drill_with(site, arrives_at_second: 60)
  stdout = """
      0:00  Water at 300 cm is due at 1:00.
      0:00  Openings, cm:   26  28
      0:00  East is ordered from 28 to 0 cm on its main drive.
      0:04  West is ordered from 26 to 0 cm on its main drive.
      1:00  East reports 0 cm.
      1:00  West reports 0 cm.
      1:00  The water arrives.
      1:00  Openings, cm:    0   0

    Gate  Open to the water  Opening left  Widest gap to next  State
    West               0 cm          0 cm          2 of 60 cm  closed at 1:00
    East               0 cm          0 cm                      closed at 1:00

    Peak load: 80 of 100 kW.
    CLOSED IN TIME, with 0:00 to spare.

    """
  expect_result("--rolling -v drill.json", drill, CommandResult { exit_code: 0, stdout })
}

test "small motors can keep a large one from its power, so that rolling is slower" with scenarios {
  var site = Site { ..heavy_site([400, 400, 400]), available_kw: 320, max_difference_cm: 400 }
  site.gates[0].main = Drive { cm_per_minute: 60, start_kw: 300, start_seconds: 3, run_kw: 55 }
  site.gates[1].main = Drive { cm_per_minute: 60, start_kw: 60, start_seconds: 3, run_kw: 40 }
  site.gates[2].main = Drive { cm_per_minute: 70, start_kw: 60, start_seconds: 3, run_kw: 40 }
  drill = drill_with(site, arrives_at_second: 600, level_cm: 320)
  expect_closing("", drill, ends_at: "7:28", start_count: 24)
  expect_closing("--rolling", drill, ends_at: "12:28", start_count: 24)

  stdout = """
      0:00  Water at 320 cm is due at 10:00.
      0:00  Openings, cm:   400  400  400
      1:00  Openings, cm:   350  350v 350v
      2:00  Openings, cm:   350  300v 300v
      3:00  Openings, cm:   350  250v 250v
      4:00  Openings, cm:   350  200v 150v
      5:00  Openings, cm:   350  150v 100v
      6:00  Openings, cm:   350  100v  50v
      7:00  Openings, cm:   350v  50v   0
      8:00  Openings, cm:   300v   0    0
      9:00  Openings, cm:   200v   0    0
     10:00  The water arrives.
     10:00  Openings, cm:   150v   0    0
     11:00  Openings, cm:   100v   0    0
     12:00  Openings, cm:    50v   0    0
     12:28  Openings, cm:     0    0    0

    Gate  Open to the water  Opening left  Widest gap to next  State
    G1        100 to 150 cm          0 cm       300 of 400 cm  closed at 12:28
    G2                 0 cm          0 cm        53 of 400 cm  closed at 7:10
    G3                 0 cm          0 cm                      closed at 6:11

    Peak load: 300 of 320 kW.
    CLOSED LATE, 2:28 after the water arrived.

    """
  expect_result("--rolling drill.json", drill, CommandResult { exit_code: 1, stdout })
}
