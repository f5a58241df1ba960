// Dropouts that delay a report, through the real main, with all that it prints.
import server/scenarios { CommandResult }
import ./commands { expect_result }
import ./samples { drill_with, heavy_site, jam, silence }
import ./site { Site }

test "a barrier that's only late because of a sensor says so, even without -v" with scenarios {
  site = Site { ..heavy_site([400, 400]), max_difference_cm: 400, step_cm: 400 }
  drill = drill_with(site, [silence("G1", 203, 207)], arrives_at_second: 205, level_cm: 320)
  stdout = """
      0:00  Water at 320 cm is due at 3:25.
      0:00  Openings, cm:   400  400
      3:25  The water arrives.
      3:27  G1's sensor dropped out, which delayed its report by 0:04.
      3:27  Stage 1 done:     0    0

    Gate  Open to the water  Opening left  Widest gap to next  State
    G1          0 to 400 cm          0 cm         0 of 400 cm  closed at 3:27
    G2                 0 cm          0 cm                      closed at 3:23

    Peak load: 300 of 3000 kW.
    CLOSED LATE, 0:02 after the water arrived.

    """
  expect_result("drill.json", drill, CommandResult { exit_code: 1, stdout })
}

// Each gate is due at 0:28, and is given until 0:33.
test "no delay is shown for a sensor that's called silent or back in time, or a gate that sticks"
    with scenarios {
  faults = [
    silence("G1", 28, 29),
    silence("G2", 20, 33),
    silence("G3", 28, 34),
    silence("G4", 10, 28),
    silence("G5", 28, 30),
    jam("G5", :main, 1),
  ]

  drill = drill_with(heavy_site([50, 50, 50, 50, 50]), faults, arrives_at_second: 60, level_cm: 320)
  stdout = """
      0:00  Water at 320 cm is due at 1:00.
      0:00  Openings, cm:   50  50  50  50  50
      0:00  G1 is ordered from 50 to 0 cm on its main drive.
      0:00  G2 is ordered from 50 to 0 cm on its main drive.
      0:00  G3 is ordered from 50 to 0 cm on its main drive.
      0:00  G4 is ordered from 50 to 0 cm on its main drive.
      0:00  G5 is ordered from 50 to 0 cm on its main drive.
      0:28  G4 reports 0 cm.
      0:29  G1's sensor dropped out, which delayed its report by 0:01.
      0:29  G1 reports 0 cm.
      0:33  G2's sensor dropped out, which delayed its report by 0:05.
      0:33  G2 reports 0 cm.
      0:33  G3's sensor is silent. It may be anywhere from 0 to 50 cm.
      0:33  G5 sticks at 1 cm, and has no backup drive.
      0:33  New plan, to:    0   0  50   0   1
      0:34  G3's sensor is back, and reports 0 cm.
      0:34  G3 reports 0 cm.
      0:34  New plan, to:    0   0   0   0   1
      0:34  Openings, cm:    0   0   0   0   1

    Gate  Open to the water  Opening left  Widest gap to next  State
    G1                 0 cm          0 cm          0 of 50 cm  closed at 0:29
    G2                 0 cm          0 cm          0 of 50 cm  closed at 0:33
    G3                 0 cm          0 cm          0 of 50 cm  closed at 0:34
    G4                 0 cm          0 cm          1 of 50 cm  closed at 0:28
    G5                 1 cm          1 cm                      stuck

    Peak load: 750 of 3000 kW.
    NOT CLOSED: 1 gate may still be open.

    """
  expect_result("--rolling -v drill.json", drill, CommandResult { exit_code: 1, stdout })
}
