// The wait for silent sensors, through the real main, with all that it prints.
import server/scenarios { CommandResult }
import ./commands { expect_result }
import ./samples { drill_with, silence, site_named }
import ./site { Site }

// Their second movements are given until 0:49.
fn two_sound_gates() -> Site { site_named(["West", "East"], [60, 60], available_kw: 100) }

test "two sensors that fall silent after the water are waited for, and the barrier closes late"
    with scenarios {
  faults = [silence("West", 42, 52), silence("East", 42, 52)]
  drill = drill_with(two_sound_gates(), faults, arrives_at_second: 30)
  stdout = """
      0:00  Water at 300 cm is due at 0:30.
      0:00  Openings, cm:   60  60
      0:22  Stage 1 done:   40  40
      0:30  The water arrives.
      0:49  West's sensor is silent. It may be anywhere from 20 to 40 cm.
      0:49  East's sensor is silent. It may be anywhere from 20 to 40 cm.
      0:49  New plan, to:   40  40
      0:49  Stage 2 done:   40? 40?
      0:52  West's sensor is back, and reports 20 cm.
      0:52  East's sensor is back, and reports 20 cm.
      0:52  New plan, to:    0   0
      1:14  Stage 3 done:    0   0

    Gate  Open to the water  Opening left  Widest gap to next  State
    West        20 to 40 cm          0 cm          0 of 30 cm  closed at 1:14
    East        20 to 40 cm          0 cm                      closed at 1:14

    Peak load: 100 of 100 kW.
    CLOSED LATE, 0:44 after the water arrived.

    """
  expect_result("drill.json", drill, CommandResult { exit_code: 1, stdout })
}

test "sensors that are back in the very second that their wait ends are heard" with scenarios {
  faults = [silence("West", 42, 59), silence("East", 42, 59)]
  site = Site { ..two_sound_gates(), sensor_wait_seconds: 10 }
  drill = drill_with(site, faults, arrives_at_second: 30)
  stdout = """
      0:00  Water at 300 cm is due at 0:30.
      0:00  Openings, cm:   60  60
      0:22  Stage 1 done:   40  40
      0:30  The water arrives.
      0:49  West's sensor is silent. It may be anywhere from 20 to 40 cm.
      0:49  East's sensor is silent. It may be anywhere from 20 to 40 cm.
      0:49  New plan, to:   40  40
      0:49  Stage 2 done:   40? 40?
      0:59  West's sensor is back, and reports 20 cm.
      0:59  East's sensor is back, and reports 20 cm.
      0:59  New plan, to:    0   0
      1:21  Stage 3 done:    0   0

    Gate  Open to the water  Opening left  Widest gap to next  State
    West        20 to 40 cm          0 cm          0 of 30 cm  closed at 1:21
    East        20 to 40 cm          0 cm                      closed at 1:21

    Peak load: 100 of 100 kW.
    CLOSED LATE, 0:51 after the water arrived.

    """
  expect_result("drill.json", drill, CommandResult { exit_code: 1, stdout })
}

test "sensors that would be back a second after their wait aren't" with scenarios {
  faults = [silence("West", 42, 60), silence("East", 42, 60)]
  site = Site { ..two_sound_gates(), sensor_wait_seconds: 10 }
  drill = drill_with(site, faults, arrives_at_second: 30)
  stdout = """
      0:00  Water at 300 cm is due at 0:30.
      0:00  Openings, cm:   60  60
      0:22  Stage 1 done:   40  40
      0:30  The water arrives.
      0:49  West's sensor is silent. It may be anywhere from 20 to 40 cm.
      0:49  East's sensor is silent. It may be anywhere from 20 to 40 cm.
      0:49  New plan, to:   40  40
      0:49  Stage 2 done:   40? 40?
      0:59  The wait for silent sensors is over.

    Gate  Open to the water  Opening left  Widest gap to next  State
    West        20 to 40 cm   20 to 40 cm          0 of 30 cm  sensor silent, really at 20 cm
    East        20 to 40 cm   20 to 40 cm                      sensor silent, really at 20 cm

    Peak load: 100 of 100 kW.
    NOT CLOSED: 2 gates may still be open.

    """
  expect_result("drill.json", drill, CommandResult { exit_code: 1, stdout })
}

test "with a wait of 0, the drill ends as the sensors are missed" with scenarios {
  faults = [silence("West", 42, 50), silence("East", 42, 50)]
  site = Site { ..two_sound_gates(), sensor_wait_seconds: 0 }
  drill = drill_with(site, faults, arrives_at_second: 30)
  stdout = """
      0:00  Water at 300 cm is due at 0:30.
      0:00  Openings, cm:   60  60
      0:22  Stage 1 done:   40  40
      0:30  The water arrives.
      0:49  West's sensor is silent. It may be anywhere from 20 to 40 cm.
      0:49  East's sensor is silent. It may be anywhere from 20 to 40 cm.
      0:49  New plan, to:   40  40
      0:49  Stage 2 done:   40? 40?
      0:49  The wait for silent sensors is over.

    Gate  Open to the water  Opening left  Widest gap to next  State
    West        20 to 40 cm   20 to 40 cm          0 of 30 cm  sensor silent, really at 20 cm
    East        20 to 40 cm   20 to 40 cm                      sensor silent, really at 20 cm

    Peak load: 100 of 100 kW.
    NOT CLOSED: 2 gates may still be open.

    """
  expect_result("drill.json", drill, CommandResult { exit_code: 1, stdout })
}

test "a sensor that never comes back is waited for 300 seconds from its line" with scenarios {
  faults = [silence("West", 42)]
  drill = drill_with(two_sound_gates(), faults, arrives_at_second: 120)
  stdout = """
      0:00  Water at 300 cm is due at 2:00.
      0:00  Openings, cm:   60  60
      0:22  Stage 1 done:   40  40
      0:49  West's sensor is silent. It may be anywhere from 20 to 40 cm.
      0:49  New plan, to:   40  10
      0:49  Stage 2 done:   40? 20
      1:01  Stage 3 done:   40? 10
      2:00  The water arrives.
      5:49  The wait for silent sensors is over.

    Gate  Open to the water  Opening left  Widest gap to next  State
    West        20 to 40 cm   20 to 40 cm         10 of 30 cm  sensor silent, really at 20 cm
    East              10 cm         10 cm                      held by a neighbor

    Peak load: 100 of 100 kW.
    NOT CLOSED: 2 gates may still be open.

    """
  expect_result("drill.json", drill, CommandResult { exit_code: 1, stdout })
}

test "a wait that's over before the water arrives doesn't end the drill" with scenarios {
  faults = [silence("West", 42)]
  site = Site { ..two_sound_gates(), sensor_wait_seconds: 10 }
  drill = drill_with(site, faults, arrives_at_second: 120)
  stdout = """
      0:00  Water at 300 cm is due at 2:00.
      0:00  Openings, cm:   60  60
      0:22  Stage 1 done:   40  40
      0:49  West's sensor is silent. It may be anywhere from 20 to 40 cm.
      0:49  New plan, to:   40  10
      0:49  Stage 2 done:   40? 20
      1:01  Stage 3 done:   40? 10
      2:00  The water arrives.
      2:00  The wait for silent sensors is over.

    Gate  Open to the water  Opening left  Widest gap to next  State
    West        20 to 40 cm   20 to 40 cm         10 of 30 cm  sensor silent, really at 20 cm
    East              10 cm         10 cm                      held by a neighbor

    Peak load: 100 of 100 kW.
    NOT CLOSED: 2 gates may still be open.

    """
  expect_result("drill.json", drill, CommandResult { exit_code: 1, stdout })
}

test "each silence has its own wait, and a sensor is still heard after its wait" with scenarios {
  faults = [silence("West", 42, 55), silence("West", 60), silence("East", 42, 85)]
  site = Site { ..two_sound_gates(), sensor_wait_seconds: 20 }
  drill = drill_with(site, faults, arrives_at_second: 30)
  stdout = """
      0:00  Water at 300 cm is due at 0:30.
      0:00  Openings, cm:   60  60
      0:22  Stage 1 done:   40  40
      0:30  The water arrives.
      0:49  West's sensor is silent. It may be anywhere from 20 to 40 cm.
      0:49  East's sensor is silent. It may be anywhere from 20 to 40 cm.
      0:49  New plan, to:   40  40
      0:49  Stage 2 done:   40? 40?
      0:55  West's sensor is back, and reports 20 cm.
      0:55  New plan, to:   10  40
      1:12  West's sensor is silent. It may be anywhere from 10 to 20 cm.
      1:12  New plan, to:   20  40
      1:12  Stage 3 done:   20? 40?
      1:25  East's sensor is back, and reports 20 cm.
      1:25  New plan, to:   20   0
      1:47  Stage 4 done:   20?  0
      1:47  The wait for silent sensors is over.

    Gate  Open to the water  Opening left  Widest gap to next  State
    West        20 to 40 cm   10 to 20 cm         10 of 30 cm  sensor silent, really at 10 cm
    East        20 to 40 cm          0 cm                      closed at 1:47

    Peak load: 100 of 100 kW.
    NOT CLOSED: 1 gate may still be open.

    """
  expect_result("drill.json", drill, CommandResult { exit_code: 1, stdout })
}

test "a barrier that's already shut doesn't wait for a dead sensor" with scenarios {
  site = site_named(["Only"], [0], available_kw: 200)
  drill = drill_with(site, [silence("Only", 0)], arrives_at_second: 180)
  stdout = """
      0:00  Water at 300 cm is due at 3:00.
      0:00  Openings, cm:   0

    Gate  Open to the water  Opening left  Widest gap to next  State
    Only               0 cm          0 cm                      closed at 0:00

    Peak load: 0 of 200 kW.
    CLOSED IN TIME, with 3:00 to spare.

    """
  expect_result("--rolling drill.json", drill, CommandResult { exit_code: 0, stdout })
}
