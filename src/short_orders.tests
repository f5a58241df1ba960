// Drills with a shortest order, through the real main, with all that it prints.
import json
import server/scenarios { CommandResult, run_command }
import ./drill { Drill }
import ./main
import ./rolling { expect_result, site_named }
import ./samples { backup_drive, drill_with, jam, silence }
import ./site { Cm, Drive, Site }

// Gates that move 25 cm at a time, and may be 30 cm apart.
fn sparing(names: [Str], openings: [Cm], shortest_order_cm: Int) -> Site {
  Site { ..site_named(names, openings, available_kw: 200), step_cm: 25, shortest_order_cm }
}

fn fast_and_slow(shortest_order_cm: Int) -> Site {
  var site = sparing(["West", "East"], [60, 60], shortest_order_cm)
  site.gates[0].main.cm_per_minute = 120
  site
}

test "rolling, a gate waits until its order is long enough" with scenarios {
  drill = drill_with(fast_and_slow(shortest_order_cm: 6), arrives_at_second: 120)
  stdout = """
      0:00  Water at 300 cm is due at 2:00.
      0:00  Openings, cm:   60  60
      0:00  East is ordered from 60 to 35 cm on its main drive.
      0:00  West is ordered from 60 to 35 cm on its main drive.
      0:15  West reports 35 cm.
      0:27  East reports 35 cm.
      0:27  East is ordered from 35 to 10 cm on its main drive.
      0:27  West is ordered from 35 to 10 cm on its main drive.
      0:42  West reports 10 cm.
      0:54  East reports 10 cm.
      0:54  East is ordered from 10 to 0 cm on its main drive.
      0:54  West is ordered from 10 to 0 cm on its main drive.
      1:00  Openings, cm:   10v 10v
      1:01  West reports 0 cm.
      1:06  East reports 0 cm.
      1:06  Openings, cm:    0   0

    Gate  Open to the water  Opening left  Widest gap to next  State
    West               0 cm          0 cm         12 of 30 cm  closed at 1:01
    East               0 cm          0 cm                      closed at 1:06

    Peak load: 100 of 200 kW.
    CLOSED IN TIME, with 0:54 to spare.

    """
  expect_result("--rolling -v drill.json", drill, CommandResult { exit_code: 0, stdout })
}

test "an order of exactly the shortest length is given" with scenarios {
  drill = drill_with(fast_and_slow(shortest_order_cm: 5), arrives_at_second: 120)
  stdout = """
      0:00  Water at 300 cm is due at 2:00.
      0:00  Openings, cm:   60  60
      0:00  East is ordered from 60 to 35 cm on its main drive.
      0:00  West is ordered from 60 to 35 cm on its main drive.
      0:15  West reports 35 cm.
      0:15  West is ordered from 35 to 30 cm on its main drive.
      0:20  West reports 30 cm.
      0:27  East reports 35 cm.
      0:27  East is ordered from 35 to 10 cm on its main drive.
      0:27  West is ordered from 30 to 5 cm on its main drive.
      0:42  West reports 5 cm.
      0:54  East reports 10 cm.
      0:54  East is ordered from 10 to 0 cm on its main drive.
      0:54  West is ordered from 5 to 0 cm on its main drive.
      0:59  West reports 0 cm.
      1:00  Openings, cm:    0  10v
      1:06  East reports 0 cm.
      1:06  Openings, cm:    0   0

    Gate  Open to the water  Opening left  Widest gap to next  State
    West               0 cm          0 cm         17 of 30 cm  closed at 0:59
    East               0 cm          0 cm                      closed at 1:06

    Peak load: 100 of 200 kW.
    CLOSED IN TIME, with 0:54 to spare.

    """
  expect_result("--rolling -v drill.json", drill, CommandResult { exit_code: 0, stdout })
}

test "a gate whose order is too short sits out the stage" with scenarios {
  site = sparing(["West", "Mid", "East"], [40, 60, 80], shortest_order_cm: 15)
  drill = drill_with(site, arrives_at_second: 120)
  stdout = """
      0:00  Water at 300 cm is due at 2:00.
      0:00  Openings, cm:   40  60  80
      0:00  East is ordered from 80 to 55 cm on its main drive.
      0:27  East reports 55 cm.
      0:27  Stage 1 done:   40  60  55
      0:27  Mid is ordered from 60 to 35 cm on its main drive.
      0:27  East is ordered from 55 to 30 cm on its main drive.
      0:54  Mid reports 35 cm.
      0:54  East reports 30 cm.
      0:54  Stage 2 done:   40  35  30
      0:54  West is ordered from 40 to 15 cm on its main drive.
      0:54  Mid is ordered from 35 to 10 cm on its main drive.
      0:54  East is ordered from 30 to 5 cm on its main drive.
      1:21  West reports 15 cm.
      1:21  Mid reports 10 cm.
      1:21  East reports 5 cm.
      1:21  Stage 3 done:   15  10   5
      1:21  West is ordered from 15 to 0 cm on its main drive.
      1:21  Mid is ordered from 10 to 0 cm on its main drive.
      1:21  East is ordered from 5 to 0 cm on its main drive.
      1:28  East reports 0 cm.
      1:33  Mid reports 0 cm.
      1:38  West reports 0 cm.
      1:38  Stage 4 done:    0   0   0

    Gate  Open to the water  Opening left  Widest gap to next  State
    West               0 cm          0 cm         20 of 30 cm  closed at 1:38
    Mid                0 cm          0 cm         20 of 30 cm  closed at 1:33
    East               0 cm          0 cm                      closed at 1:28

    Peak load: 150 of 200 kW.
    CLOSED IN TIME, with 0:22 to spare.

    """
  expect_result("-v drill.json", drill, CommandResult { exit_code: 0, stdout })
}

test "an order that closes a gate is given, however short" with scenarios {
  drill = drill_with(sparing(["Only"], [53], shortest_order_cm: 25), arrives_at_second: 59)
  stdout = """
      0:00  Water at 300 cm is due at 0:59.
      0:00  Openings, cm:   53
      0:00  Only is ordered from 53 to 28 cm on its main drive.
      0:27  Only reports 28 cm.
      0:27  Stage 1 done:   28
      0:27  Only is ordered from 28 to 3 cm on its main drive.
      0:54  Only reports 3 cm.
      0:54  Stage 2 done:    3
      0:54  Only is ordered from 3 to 0 cm on its main drive.
      0:59  Only reports 0 cm.
      0:59  The water arrives.
      0:59  Stage 3 done:    0

    Gate  Open to the water  Opening left  Widest gap to next  State
    Only               0 cm          0 cm                      closed at 0:59

    Peak load: 50 of 200 kW.
    CLOSED IN TIME, with 0:00 to spare.

    """
  expect_result("-v drill.json", drill, CommandResult { exit_code: 0, stdout })
}

test "a gate that's waiting for room leaves the power to others" with scenarios {
  var site = sparing(["West", "Mid", "East"], [50, 70, 50], shortest_order_cm: 15)
  site.available_kw = 50
  for gate, speed in [30, 120, 120] { site.gates[gate].main.cm_per_minute = speed }
  drill = drill_with(site, arrives_at_second: 200)
  stdout = """
      0:00  Water at 300 cm is due at 3:20.
      0:00  Openings, cm:   50  70  50
      0:00  Mid is ordered from 70 to 45 cm on its main drive.
      0:15  Mid reports 45 cm.
      0:15  West is ordered from 50 to 25 cm on its main drive.
      1:00  Openings, cm:   50v 45  50
      1:07  West reports 25 cm.
      1:07  East is ordered from 50 to 25 cm on its main drive.
      1:22  East reports 25 cm.
      1:22  Mid is ordered from 45 to 20 cm on its main drive.
      1:37  Mid reports 20 cm.
      1:37  West is ordered from 25 to 0 cm on its main drive.
      2:00  Openings, cm:   25v 20  25
      2:29  West reports 0 cm.
      2:29  East is ordered from 25 to 0 cm on its main drive.
      2:44  East reports 0 cm.
      2:44  Mid is ordered from 20 to 0 cm on its main drive.
      2:56  Mid reports 0 cm.
      2:56  Openings, cm:    0   0   0

    Gate  Open to the water  Opening left  Widest gap to next  State
    West               0 cm          0 cm         20 of 30 cm  closed at 2:29
    Mid                0 cm          0 cm         20 of 30 cm  closed at 2:56
    East               0 cm          0 cm                      closed at 2:44

    Peak load: 50 of 50 kW.
    CLOSED IN TIME, with 0:24 to spare.

    """
  expect_result("--rolling -v drill.json", drill, CommandResult { exit_code: 0, stdout })
}

test "a backup drive waits for room too" with scenarios {
  var site = fast_and_slow(shortest_order_cm: 20)
  site.gates[0].backup = Drive { ..backup_drive, cm_per_minute: 60 }
  site.gates[1].main.cm_per_minute = 30
  drill = drill_with(site, [jam("West", :main, 42)], arrives_at_second: 180)
  stdout = """
      0:00  Water at 300 cm is due at 3:00.
      0:00  Openings, cm:   60  60
      0:00  East is ordered from 60 to 35 cm on its main drive.
      0:00  West is ordered from 60 to 35 cm on its main drive.
      0:17  West sticks at 42 cm. Its backup drive will be tried.
      0:52  East reports 35 cm.
      0:52  East is ordered from 35 to 12 cm on its main drive.
      0:52  West is ordered from 42 to 17 cm on its backup drive.
      1:00  Openings, cm:   42v 35v
      1:20  West reports 17 cm.
      1:40  East reports 12 cm.
      1:40  East is ordered from 12 to 0 cm on its main drive.
      1:40  West is ordered from 17 to 0 cm on its backup drive.
      2:00  West reports 0 cm.
      2:00  Openings, cm:    0  12v
      2:06  East reports 0 cm.
      2:06  Openings, cm:    0   0

    Gate  Open to the water  Opening left  Widest gap to next  State
    West               0 cm          0 cm         14 of 30 cm  closed at 2:00, on its backup drive
    East               0 cm          0 cm                      closed at 2:06

    Peak load: 100 of 200 kW.
    CLOSED IN TIME, with 0:54 to spare.

    """
  expect_result("--rolling -v drill.json", drill, CommandResult { exit_code: 0, stdout })
}

test "a shortest order of 0, or of more than a step, is refused" with scenarios {
  (arguments, cm, why) = each(
    ("-", 26, `"barrier": shortest_order_cm can't be more than step_cm`),
    ("--rolling -", 0, `"barrier.shortest_order_cm": must be 1 to 1000000000`),
  )

  file = json.encode(drill_with(fast_and_slow(shortest_order_cm: 6)))
  input = file.replace(`"shortest_order_cm":6`, "\"shortest_order_cm\":{cm}")
  scenarios.run(main.main, autostart: false, () => {
    expect run_command(arguments, input: input)
      == CommandResult { exit_code: 2, stderr: "barrier-drill: {why}\n" }
  })
}

// Returns the orders that a drill prints.
fn orders(option: Str, drill: Drill) -> List<Text> {
  var found = List<Text>()
  scenarios.run(main.main, autostart: false, () => {
    for line in run_command("-v - {option}", input: json.encode(drill)).stdout.lines() {
      if line.contains(" is ordered ") { found.push(line.trim().cut_text(" cm on its ").0) }
    }
  })

  found
}

// West is missed at 0:20, with East 5 cm above the new plan. Its wait is over at 5:20.
test "a gate waits for a silent neighbor, and goes to the plan if the drill would otherwise end"
    with scenarios {
  option = each("", "--rolling")
  site = fast_and_slow(shortest_order_cm: 20)
  first: List<Text> = ["0:00  East is ordered from 60 to 35", "0:00  West is ordered from 60 to 35"]

  back = orders(option, drill_with(site, [silence("West", 1, 320)], arrives_at_second: 120))
  expect back[..2] == first and back[2] == "5:20  East is ordered from 35 to 10"

  lost = orders(option, drill_with(site, [silence("West", 1)], arrives_at_second: 120))
  expect lost[..2] == first and lost[2..] == ["5:20  East is ordered from 35 to 30"]
}

// Mid can never go below 25 cm. It doesn't wait for Lost's sensor, which can't change that.
test "a short order that takes a gate as low as it can ever go is given at once" with scenarios {
  var site = sparing(["West", "Mid", "Far", "Lost"], [55, 55, 25, 5], shortest_order_cm: 20)
  site.available_kw = 1000
  faults = [jam("West", :main, 55), silence("Lost", 1)]
  given = orders(each("", "--rolling"), drill_with(site, faults))
  expect given.filter(order => order.contains("Mid"))
    == ["0:00  Mid is ordered from 55 to 30", "0:27  Mid is ordered from 30 to 25"]
}

// East is 10 cm above where West leaves it, and at first Slow only leaves it room for 5.
test "a gate waits until it can make its last short order in one movement" with scenarios {
  site = sparing(["West", "East", "Slow"], [55, 35, 60], shortest_order_cm: 20)
  given = orders(each("", "--rolling"), drill_with(site, [jam("West", :main, 55)]))
  expect given.filter(order => order.contains("East")) == ["0:27  East is ordered from 35 to 25"]
}

// No gate has room for more than 10 cm at first. Once its neighbors have had that, B has 20.
test "of two neighbors that wait for each other, just one is given a short order" with scenarios {
  site = sparing(["A", "B", "C"], [30, 30, 30], shortest_order_cm: 20)
  drill = drill_with(Site { ..site, max_difference_cm: 10 })
  expect orders(each("", "--rolling"), drill) == [
    "0:00  A is ordered from 30 to 20",
    "0:00  C is ordered from 30 to 20",
    "0:12  B is ordered from 30 to 10",
    "0:34  A is ordered from 20 to 0",
    "0:34  C is ordered from 20 to 0",
    "0:56  B is ordered from 10 to 0",
  ]
}

test "the more open of the two goes first, even if none of their orders can be long enough"
    with scenarios {
  site = sparing(["West", "East"], [18, 20], shortest_order_cm: 25)
  expect orders(each("", "--rolling"), drill_with(Site { ..site, max_difference_cm: 5 })) == [
    "0:00  East is ordered from 20 to 13",
    "0:09  West is ordered from 18 to 8",
    "0:21  East is ordered from 13 to 3",
    "0:33  West is ordered from 8 to 0",
    "0:43  East is ordered from 3 to 0",
  ]
}
