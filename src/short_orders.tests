// Drills with a shortest order, through the real main, with all that it prints.
import server/scenarios { CommandResult }
import ./commands { expect_closing, expect_result, orders }
import ./drill { Drill }
import ./samples { backup_drive, drill_with, heavy_site, jam, silence, site_named }
import ./site { Cm, Drive, Site }

// Gates that move 25 cm at a time, and may be 30 cm apart.
fn short_order_site(names: [Str], openings: [Cm], shortest_order_cm: Int) -> Site {
  Site { ..site_named(names, openings, available_kw: 200), step_cm: 25, shortest_order_cm }
}

fn fast_and_slow(shortest_order_cm: Int) -> Site {
  var site = short_order_site(["West", "East"], [60, 60], shortest_order_cm)
  site.gates[0].main.cm_per_minute = 120
  site
}

// Each gate is 1 cm lower than the one before, and so 1 cm short of the room for an order.
fn slope(gate_count: Size, first_cm: Cm) -> Site {
  Site { ..heavy_site(List.filled_by(gate_count, at => first_cm - at)), shortest_order_cm: 50 }
}

// Which orders are too short.

test "rolling, a gate waits until its order is long enough" with scenarios {
  drill = drill_with(fast_and_slow(shortest_order_cm: 6), arrives_at_second: 120)
  stdout = """
      0:00  Water at 300 cm is due at 2:00.
      0:00  Openings, cm:   60  60
      0:00  East is ordered from 60 to 35 cm on its main drive.
      0:00  West is ordered from 60 to 35 cm on its main drive.
      0:15  West reports 35 cm.
      0:27  East reports 35 cm.
      0:27  East is ordered from 35 to 10 cm on its main drive.
      0:27  West is ordered from 35 to 10 cm on its main drive.
      0:42  West reports 10 cm.
      0:54  East reports 10 cm.
      0:54  East is ordered from 10 to 0 cm on its main drive.
      0:54  West is ordered from 10 to 0 cm on its main drive.
      1:00  Openings, cm:   10v 10v
      1:01  West reports 0 cm.
      1:06  East reports 0 cm.
      1:06  Openings, cm:    0   0

    Gate  Open to the water  Opening left  Widest gap to next  State
    West               0 cm          0 cm         12 of 30 cm  closed at 1:01
    East               0 cm          0 cm                      closed at 1:06

    Peak load: 100 of 200 kW.
    CLOSED IN TIME, with 0:54 to spare.

    """
  expect_result("--rolling -v drill.json", drill, CommandResult { exit_code: 0, stdout })
}

test "an order of exactly the shortest length is given" with scenarios {
  drill = drill_with(fast_and_slow(shortest_order_cm: 5), arrives_at_second: 120)
  stdout = """
      0:00  Water at 300 cm is due at 2:00.
      0:00  Openings, cm:   60  60
      0:00  East is ordered from 60 to 35 cm on its main drive.
      0:00  West is ordered from 60 to 35 cm on its main drive.
      0:15  West reports 35 cm.
      0:15  West is ordered from 35 to 30 cm on its main drive.
      0:20  West reports 30 cm.
      0:27  East reports 35 cm.
      0:27  East is ordered from 35 to 10 cm on its main drive.
      0:27  West is ordered from 30 to 5 cm on its main drive.
      0:42  West reports 5 cm.
      0:54  East reports 10 cm.
      0:54  East is ordered from 10 to 0 cm on its main drive.
      0:54  West is ordered from 5 to 0 cm on its main drive.
      0:59  West reports 0 cm.
      1:00  Openings, cm:    0  10v
      1:06  East reports 0 cm.
      1:06  Openings, cm:    0   0

    Gate  Open to the water  Opening left  Widest gap to next  State
    West               0 cm          0 cm         17 of 30 cm  closed at 0:59
    East               0 cm          0 cm                      closed at 1:06

    Peak load: 100 of 200 kW.
    CLOSED IN TIME, with 0:54 to spare.

    """
  expect_result("--rolling -v drill.json", drill, CommandResult { exit_code: 0, stdout })
}

test "an order that closes a gate is given, however short" with scenarios {
  drill = drill_with(short_order_site(["Only"], [53], shortest_order_cm: 25), arrives_at_second: 59)
  stdout = """
      0:00  Water at 300 cm is due at 0:59.
      0:00  Openings, cm:   53
      0:00  Only is ordered from 53 to 28 cm on its main drive.
      0:27  Only reports 28 cm.
      0:27  Stage 1 done:   28
      0:27  Only is ordered from 28 to 3 cm on its main drive.
      0:54  Only reports 3 cm.
      0:54  Stage 2 done:    3
      0:54  Only is ordered from 3 to 0 cm on its main drive.
      0:59  Only reports 0 cm.
      0:59  The water arrives.
      0:59  Stage 3 done:    0

    Gate  Open to the water  Opening left  Widest gap to next  State
    Only               0 cm          0 cm                      closed at 0:59

    Peak load: 50 of 200 kW.
    CLOSED IN TIME, with 0:00 to spare.

    """
  expect_result("-v drill.json", drill, CommandResult { exit_code: 0, stdout })
}

// West is given up at 55 cm, so Mid's plan is 25 cm. No neighbor keeps it from that.
test "a short order that reaches the plan is given at once" with scenarios {
  var site =
    short_order_site(["West", "Mid", "Far", "Lost"], [55, 55, 25, 5], shortest_order_cm: 20)
  site.available_kw = 1000
  faults = [jam("West", :main, 55), silence("Lost", 1)]
  given = orders(each("", "--rolling"), drill_with(site, faults))
  expect given.filter(order => order.contains("Mid"))
    == ["0:00  Mid is ordered from 55 to 30", "0:27  Mid is ordered from 30 to 25"]
}

// East is 10 cm above where West leaves it, and at first Slow only leaves it room for 5.
test "a gate waits until it can make its last short order in one movement" with scenarios {
  site = short_order_site(["West", "East", "Slow"], [55, 35, 60], shortest_order_cm: 20)
  given = orders(each("", "--rolling"), drill_with(site, [jam("West", :main, 55)]))
  expect given.filter(order => order.contains("East")) == ["0:27  East is ordered from 35 to 25"]
}

test "a backup drive waits for room too" with scenarios {
  var site = fast_and_slow(shortest_order_cm: 20)
  site.gates[0].backup = Drive { ..backup_drive, cm_per_minute: 60 }
  site.gates[1].main.cm_per_minute = 30
  drill = drill_with(site, [jam("West", :main, 42)], arrives_at_second: 180)
  stdout = """
      0:00  Water at 300 cm is due at 3:00.
      0:00  Openings, cm:   60  60
      0:00  East is ordered from 60 to 35 cm on its main drive.
      0:00  West is ordered from 60 to 35 cm on its main drive.
      0:17  West sticks at 42 cm. Its backup drive will be tried.
      0:52  East reports 35 cm.
      0:52  East is ordered from 35 to 12 cm on its main drive.
      0:52  West is ordered from 42 to 17 cm on its backup drive.
      1:00  Openings, cm:   42v 35v
      1:20  West reports 17 cm.
      1:40  East reports 12 cm.
      1:40  East is ordered from 12 to 0 cm on its main drive.
      1:40  West is ordered from 17 to 0 cm on its backup drive.
      2:00  West reports 0 cm.
      2:00  Openings, cm:    0  12v
      2:06  East reports 0 cm.
      2:06  Openings, cm:    0   0

    Gate  Open to the water  Opening left  Widest gap to next  State
    West               0 cm          0 cm         14 of 30 cm  closed at 2:00, on its backup drive
    East               0 cm          0 cm                      closed at 2:06

    Peak load: 100 of 200 kW.
    CLOSED IN TIME, with 0:54 to spare.

    """
  expect_result("--rolling -v drill.json", drill, CommandResult { exit_code: 0, stdout })
}

// Which neighbors a gate waits for.

test "a gate doesn't wait for a neighbor that's waiting itself" with scenarios {
  drill = drill_with(slope(4, first_cm: 100), arrives_at_second: 120, level_cm: 320)
  stdout = """
      0:00  Water at 320 cm is due at 2:00.
      0:00  Openings, cm:   100   99   98   97
      0:00  G1 is ordered from 100 to 50 cm on its main drive.
      0:00  G3 is ordered from 98 to 49 cm on its main drive.
      0:28  G1 reports 50 cm.
      0:28  G3 reports 49 cm.
      0:28  Stage 1 done:    50   99   49   97
      0:28  G2 is ordered from 99 to 49 cm on its main drive.
      0:28  G4 is ordered from 97 to 47 cm on its main drive.
      0:56  G2 reports 49 cm.
      0:56  G4 reports 47 cm.
      0:56  Stage 2 done:    50   49   49   47
      0:56  G1 is ordered from 50 to 0 cm on its main drive.
      0:56  G2 is ordered from 49 to 0 cm on its main drive.
      0:56  G3 is ordered from 49 to 0 cm on its main drive.
      0:56  G4 is ordered from 47 to 0 cm on its main drive.
      1:23  G4 reports 0 cm.
      1:24  G1 reports 0 cm.
      1:24  G2 reports 0 cm.
      1:24  G3 reports 0 cm.
      1:24  Stage 3 done:     0    0    0    0

    Gate  Open to the water  Opening left  Widest gap to next  State
    G1                 0 cm          0 cm         49 of 50 cm  closed at 1:24
    G2                 0 cm          0 cm         50 of 50 cm  closed at 1:24
    G3                 0 cm          0 cm         48 of 50 cm  closed at 1:24
    G4                 0 cm          0 cm                      closed at 1:23

    Peak load: 600 of 3000 kW.
    CLOSED IN TIME, with 0:36 to spare.

    """
  expect_result("-v drill.json", drill, CommandResult { exit_code: 0, stdout })
}

test "a sound row doesn't set off one gate after another" with scenarios {
  drill = drill_with(slope(20, first_cm: 400), arrives_at_second: 900, level_cm: 320)
  for option in ["", "--rolling"] {
    expect_closing(option, drill, ends_at: "7:00", start_count: 160)
  }

  stdout = """
      0:00  Water at 320 cm is due at 15:00.
      0:00  Openings, cm:   400  399  398  397  396  395  394  393  392  391  390  389  388  387  386  385  384  383  382  381
      1:00  Openings, cm:   350v 349  349v 347  347v 345  345v 343  343v 341  341v 339  339v 337  337v 335  335v 333  333v 331
      2:00  Openings, cm:   300v 299  299v 297  297v 295  295v 293  293v 291  291v 289  289v 287  287v 285  285v 283  283v 281
      3:00  Openings, cm:   250v 249  249v 247  247v 245  245v 243  243v 241  241v 239  239v 237  237v 235  235v 233  233v 231
      4:00  Openings, cm:   200v 199  199v 197  197v 195  195v 193  193v 191  191v 189  189v 187  187v 185  185v 183  183v 181
      5:00  Openings, cm:   150v 149  149v 147  147v 145  145v 143  143v 141  141v 139  139v 137  137v 135  135v 133  133v 131
      6:00  Openings, cm:   100v  99   99v  97   97v  95   95v  93   93v  91   91v  89   89v  87   87v  85   85v  83   83v  81
      7:00  Openings, cm:     0    0    0    0    0    0    0    0    0    0    0    0    0    0    0    0    0    0    0    0

    Gate  Open to the water  Opening left  Widest gap to next  State
    G1                 0 cm          0 cm         49 of 50 cm  closed at 7:00
    G2                 0 cm          0 cm         50 of 50 cm  closed at 7:00
    G3                 0 cm          0 cm         48 of 50 cm  closed at 7:00
    G4                 0 cm          0 cm         50 of 50 cm  closed at 6:59
    G5                 0 cm          0 cm         48 of 50 cm  closed at 6:59
    G6                 0 cm          0 cm         50 of 50 cm  closed at 6:58
    G7                 0 cm          0 cm         48 of 50 cm  closed at 6:58
    G8                 0 cm          0 cm         50 of 50 cm  closed at 6:57
    G9                 0 cm          0 cm         48 of 50 cm  closed at 6:57
    G10                0 cm          0 cm         50 of 50 cm  closed at 6:56
    G11                0 cm          0 cm         48 of 50 cm  closed at 6:56
    G12                0 cm          0 cm         50 of 50 cm  closed at 6:55
    G13                0 cm          0 cm         48 of 50 cm  closed at 6:55
    G14                0 cm          0 cm         50 of 50 cm  closed at 6:54
    G15                0 cm          0 cm         48 of 50 cm  closed at 6:54
    G16                0 cm          0 cm         50 of 50 cm  closed at 6:53
    G17                0 cm          0 cm         48 of 50 cm  closed at 6:53
    G18                0 cm          0 cm         50 of 50 cm  closed at 6:52
    G19                0 cm          0 cm         48 of 50 cm  closed at 6:52
    G20                0 cm          0 cm                      closed at 6:51

    Peak load: 3000 of 3000 kW.
    CLOSED IN TIME, with 8:00 to spare.

    """
  expect_result("--rolling drill.json", drill, CommandResult { exit_code: 0, stdout })
}

// West is missed at 0:20. East reports at 0:27, 5 cm above the new plan.
test "a gate doesn't wait for a silent neighbor, whether or not that comes back" with scenarios {
  option = each("", "--rolling")
  site = fast_and_slow(shortest_order_cm: 20)
  first: List<Text> = [
    "0:00  East is ordered from 60 to 35",
    "0:00  West is ordered from 60 to 35",
    "0:27  East is ordered from 35 to 30",
  ]

  back = orders(option, drill_with(site, [silence("West", 1, 320)], arrives_at_second: 120))
  expect back[..3] == first and back[3] == "5:20  East is ordered from 30 to 5"
  expect orders(option, drill_with(site, [silence("West", 1)], arrives_at_second: 120)) == first
}

test "a gate stops waiting in the second that its neighbor falls silent" with scenarios {
  site = Site { ..heavy_site([150, 150, 150]), max_difference_cm: 60, shortest_order_cm: 20 }
  drill = drill_with(site, [silence("G1", 0, 100)], arrives_at_second: 200, level_cm: 320)
  stdout = """
      0:00  Water at 320 cm is due at 3:20.
      0:00  Openings, cm:   150  150  150
      0:00  G1 is ordered from 150 to 100 cm on its main drive.
      0:00  G2 is ordered from 150 to 100 cm on its main drive.
      0:00  G3 is ordered from 150 to 100 cm on its main drive.
      0:28  G2 reports 100 cm.
      0:28  G3 reports 100 cm.
      0:28  G3 is ordered from 100 to 50 cm on its main drive.
      0:33  G1's sensor is silent. It may be anywhere from 100 to 150 cm.
      0:33  New plan, to:   150   90   30
      0:33  G2 is ordered from 100 to 90 cm on its main drive.
      0:41  G2 reports 90 cm.
      0:56  G3 reports 50 cm.
      0:56  G3 is ordered from 50 to 30 cm on its main drive.
      1:00  Openings, cm:   150?  90   50v
      1:09  G3 reports 30 cm.
      1:40  G1's sensor is back, and reports 100 cm.
      1:40  G1 reports 100 cm.
      1:40  New plan, to:     0    0    0
      1:40  G1 is ordered from 100 to 50 cm on its main drive.
      1:40  G2 is ordered from 90 to 40 cm on its main drive.
      2:00  Openings, cm:   100v  90v  30
      2:08  G1 reports 50 cm.
      2:08  G2 reports 40 cm.
      2:08  G1 is ordered from 50 to 0 cm on its main drive.
      2:08  G2 is ordered from 40 to 0 cm on its main drive.
      2:08  G3 is ordered from 30 to 0 cm on its main drive.
      2:26  G3 reports 0 cm.
      2:31  G2 reports 0 cm.
      2:36  G1 reports 0 cm.
      2:36  Openings, cm:     0    0    0

    Gate  Open to the water  Opening left  Widest gap to next  State
    G1                 0 cm          0 cm         10 of 60 cm  closed at 2:36
    G2                 0 cm          0 cm         60 of 60 cm  closed at 2:31
    G3                 0 cm          0 cm                      closed at 2:26

    Peak load: 450 of 3000 kW.
    CLOSED IN TIME, with 0:44 to spare.

    """
  expect_result("--rolling -v drill.json", drill, CommandResult { exit_code: 0, stdout })
}

test "one dead sensor doesn't keep the rest of the row from the plan" with scenarios {
  drill =
    drill_with(slope(20, first_cm: 400), [silence("G1", 0)], arrives_at_second: 900, level_cm: 320)
  stdout = """
      0:00  Water at 320 cm is due at 15:00.
      0:00  Openings, cm:   400  399  398  397  396  395  394  393  392  391  390  389  388  387  386  385  384  383  382  381
      0:33  G1's sensor is silent. It may be anywhere from 350 to 400 cm.
      0:33  New plan, to:   400  350  300  250  200  150  100   50    0    0    0    0    0    0    0    0    0    0    0    0
      0:33  Stage 1 done:   400? 399  349  397  347  395  345  393  343  391  341  389  339  387  337  385  335  383  333  381
      1:01  Stage 2 done:   400? 350  349  347  347  345  345  343  343  341  341  339  339  337  337  335  335  333  333  331
      1:29  Stage 3 done:   400? 350  300  347  297  345  295  343  293  341  291  339  289  337  287  335  285  333  283  331
      1:57  Stage 4 done:   400? 350  300  297  297  295  295  293  293  291  291  289  289  287  287  285  285  283  283  281
      2:25  Stage 5 done:   400? 350  300  250  247  295  245  293  243  291  241  289  239  287  237  285  235  283  233  281
      2:53  Stage 6 done:   400? 350  300  250  247  245  245  243  243  241  241  239  239  237  237  235  235  233  233  231
      3:21  Stage 7 done:   400? 350  300  250  200  245  195  243  193  241  191  239  189  237  187  235  185  233  183  231
      3:49  Stage 8 done:   400? 350  300  250  200  195  195  193  193  191  191  189  189  187  187  185  185  183  183  181
      4:17  Stage 9 done:   400? 350  300  250  200  150  145  193  143  191  141  189  139  187  137  185  135  183  133  181
      4:45  Stage 10 done:  400? 350  300  250  200  150  145  143  143  141  141  139  139  137  137  135  135  133  133  131
      5:13  Stage 11 done:  400? 350  300  250  200  150  100  143   93  141   91  139   89  137   87  135   85  133   83  131
      5:41  Stage 12 done:  400? 350  300  250  200  150  100   93   93   91   91   89   89   87   87   85   85   83   83   81
      6:09  Stage 13 done:  400? 350  300  250  200  150  100   50   43   91   41   89   39   87   37   85   35   83   33   81
      6:37  Stage 14 done:  400? 350  300  250  200  150  100   50   43   41   41   39   39   37   37   35   35   33   33   31
      7:02  Stage 15 done:  400? 350  300  250  200  150  100   50    0    0    0    0    0    0    0    0    0    0    0    0
     15:00  The water arrives.
     15:00  The wait for silent sensors is over.

    Gate  Open to the water   Opening left  Widest gap to next  State
    G1        350 to 400 cm  350 to 400 cm         49 of 50 cm  sensor silent, really at 350 cm
    G2               350 cm         350 cm         50 of 50 cm  held by a neighbor
    G3               300 cm         300 cm         50 of 50 cm  held by a neighbor
    G4               250 cm         250 cm         50 of 50 cm  held by a neighbor
    G5               200 cm         200 cm         50 of 50 cm  held by a neighbor
    G6               150 cm         150 cm         50 of 50 cm  held by a neighbor
    G7               100 cm         100 cm         50 of 50 cm  held by a neighbor
    G8                50 cm          50 cm         50 of 50 cm  held by a neighbor
    G9                 0 cm           0 cm         48 of 50 cm  closed at 7:02
    G10                0 cm           0 cm         50 of 50 cm  closed at 7:01
    G11                0 cm           0 cm         48 of 50 cm  closed at 7:01
    G12                0 cm           0 cm         50 of 50 cm  closed at 7:00
    G13                0 cm           0 cm         48 of 50 cm  closed at 7:00
    G14                0 cm           0 cm         50 of 50 cm  closed at 6:59
    G15                0 cm           0 cm         48 of 50 cm  closed at 6:59
    G16                0 cm           0 cm         50 of 50 cm  closed at 6:58
    G17                0 cm           0 cm         48 of 50 cm  closed at 6:58
    G18                0 cm           0 cm         50 of 50 cm  closed at 6:57
    G19                0 cm           0 cm         48 of 50 cm  closed at 6:57
    G20                0 cm           0 cm                      closed at 6:56

    Peak load: 1800 of 3000 kW.
    NOT CLOSED: 8 gates may still be open.

    """
  expect_result("drill.json", drill, CommandResult { exit_code: 1, stdout })
}

// Two neighbors that are each in the other's way.

// No gate has room for more than 10 cm at first. Once its neighbors have had that, B has 20.
test "of two neighbors that wait for each other, just one is given a short order" with scenarios {
  site = short_order_site(["A", "B", "C"], [30, 30, 30], shortest_order_cm: 20)
  drill = drill_with(Site { ..site, max_difference_cm: 10 })
  expect orders(each("", "--rolling"), drill) == [
    "0:00  A is ordered from 30 to 20",
    "0:00  C is ordered from 30 to 20",
    "0:12  B is ordered from 30 to 10",
    "0:34  A is ordered from 20 to 0",
    "0:34  C is ordered from 20 to 0",
    "0:56  B is ordered from 10 to 0",
  ]
}

test "the more open of the two goes first, even if none of their orders can be long enough"
    with scenarios {
  site = short_order_site(["West", "East"], [18, 20], shortest_order_cm: 25)
  expect orders(each("", "--rolling"), drill_with(Site { ..site, max_difference_cm: 5 })) == [
    "0:00  East is ordered from 20 to 13",
    "0:09  West is ordered from 18 to 8",
    "0:21  East is ordered from 13 to 3",
    "0:33  West is ordered from 8 to 0",
    "0:43  East is ordered from 3 to 0",
  ]
}

test "in a level row with too little room, the first and third gates go first" with scenarios {
  site = Site { ..heavy_site([60, 60, 60]), max_difference_cm: 30, shortest_order_cm: 40 }
  drill = drill_with(site, arrives_at_second: 120, level_cm: 320)
  stdout = """
      0:00  Water at 320 cm is due at 2:00.
      0:00  Openings, cm:   60  60  60
      0:00  G1 is ordered from 60 to 30 cm on its main drive.
      0:00  G3 is ordered from 60 to 30 cm on its main drive.
      0:18  G1 reports 30 cm.
      0:18  G3 reports 30 cm.
      0:18  G2 is ordered from 60 to 10 cm on its main drive.
      0:46  G2 reports 10 cm.
      0:46  G1 is ordered from 30 to 0 cm on its main drive.
      0:46  G3 is ordered from 30 to 0 cm on its main drive.
      0:46  G2 is ordered from 10 to 0 cm on its main drive.
      0:54  G2 reports 0 cm.
      1:00  Openings, cm:   30v  0  30v
      1:04  G1 reports 0 cm.
      1:04  G3 reports 0 cm.
      1:04  Openings, cm:    0   0   0

    Gate  Open to the water  Opening left  Widest gap to next  State
    G1                 0 cm          0 cm         30 of 30 cm  closed at 1:04
    G2                 0 cm          0 cm         30 of 30 cm  closed at 0:54
    G3                 0 cm          0 cm                      closed at 1:04

    Peak load: 450 of 3000 kW.
    CLOSED IN TIME, with 0:56 to spare.

    """
  expect_result("--rolling -v drill.json", drill, CommandResult { exit_code: 0, stdout })
}

// Stages and power.

// Mid waits for East, so West doesn't wait for Mid.
test "a gate that waits for room sits out the stage" with scenarios {
  site = short_order_site(["West", "Mid", "East"], [40, 60, 80], shortest_order_cm: 15)
  drill = drill_with(site, arrives_at_second: 120)
  stdout = """
      0:00  Water at 300 cm is due at 2:00.
      0:00  Openings, cm:   40  60  80
      0:00  East is ordered from 80 to 55 cm on its main drive.
      0:00  West is ordered from 40 to 30 cm on its main drive.
      0:12  West reports 30 cm.
      0:27  East reports 55 cm.
      0:27  Stage 1 done:   30  60  55
      0:27  Mid is ordered from 60 to 35 cm on its main drive.
      0:27  East is ordered from 55 to 30 cm on its main drive.
      0:54  Mid reports 35 cm.
      0:54  East reports 30 cm.
      0:54  Stage 2 done:   30  35  30
      0:54  West is ordered from 30 to 5 cm on its main drive.
      0:54  Mid is ordered from 35 to 10 cm on its main drive.
      0:54  East is ordered from 30 to 5 cm on its main drive.
      1:21  West reports 5 cm.
      1:21  Mid reports 10 cm.
      1:21  East reports 5 cm.
      1:21  Stage 3 done:    5  10   5
      1:21  Mid is ordered from 10 to 0 cm on its main drive.
      1:21  West is ordered from 5 to 0 cm on its main drive.
      1:21  East is ordered from 5 to 0 cm on its main drive.
      1:28  West reports 0 cm.
      1:28  East reports 0 cm.
      1:33  Mid reports 0 cm.
      1:33  Stage 4 done:    0   0   0

    Gate  Open to the water  Opening left  Widest gap to next  State
    West               0 cm          0 cm         30 of 30 cm  closed at 1:28
    Mid                0 cm          0 cm         20 of 30 cm  closed at 1:33
    East               0 cm          0 cm                      closed at 1:28

    Peak load: 150 of 200 kW.
    CLOSED IN TIME, with 0:27 to spare.

    """
  expect_result("-v drill.json", drill, CommandResult { exit_code: 0, stdout })
}

// The second stage begins at 0:32, with West silent and Mid 5 cm above the plan. East's backup
// drive takes all the power until 0:42, and arrives at 1:32. If West is back before Mid has its
// power, only East still keeps Mid's order short.
fn west_back_at(second: Int) -> Drill {
  var site = short_order_site(["West", "Mid", "East"], [60, 60, 60], shortest_order_cm: 20)
  site.gates[2].backup = Drive { ..backup_drive, start_kw: 200, start_seconds: 10 }
  drill_with(site, [silence("West", 1, second), jam("East", :main, 55)], arrives_at_second: 240)
}

test "a gate of a stage isn't started short beside a moving neighbor once the plan has dropped"
    with scenarios {
  drill = west_back_at(41)
  stdout = """
      0:00  Water at 300 cm is due at 4:00.
      0:00  Openings, cm:   60  60  60
      0:00  West is ordered from 60 to 35 cm on its main drive.
      0:00  Mid is ordered from 60 to 35 cm on its main drive.
      0:00  East is ordered from 60 to 35 cm on its main drive.
      0:13  East sticks at 55 cm. Its backup drive will be tried.
      0:27  Mid reports 35 cm.
      0:32  West's sensor is silent. It may be anywhere from 35 to 60 cm.
      0:32  New plan, to:   60  30   0
      0:32  Stage 1 done:   60? 35  55
      0:32  East is ordered from 55 to 30 cm on its backup drive.
      0:41  West's sensor is back, and reports 35 cm.
      0:41  West reports 35 cm.
      0:41  New plan, to:    0   0   0
      1:32  East reports 30 cm.
      1:32  Mid is ordered from 35 to 10 cm on its main drive.
      1:59  Mid reports 10 cm.
      1:59  Stage 2 done:   35  10  30
      1:59  East is ordered from 30 to 5 cm on its backup drive.
      2:09  West is ordered from 35 to 10 cm on its main drive.
      2:36  West reports 10 cm.
      2:59  East reports 5 cm.
      2:59  Stage 3 done:   10  10   5
      2:59  East is ordered from 5 to 0 cm on its backup drive.
      3:09  West is ordered from 10 to 0 cm on its main drive.
      3:09  Mid is ordered from 10 to 0 cm on its main drive.
      3:19  East reports 0 cm.
      3:21  West reports 0 cm.
      3:21  Mid reports 0 cm.
      3:21  Stage 4 done:    0   0   0

    Gate  Open to the water  Opening left  Widest gap to next  State
    West               0 cm          0 cm         25 of 30 cm  closed at 3:21
    Mid                0 cm          0 cm         20 of 30 cm  closed at 3:21
    East               0 cm          0 cm                      closed at 3:19, on its backup drive

    Peak load: 200 of 200 kW.
    CLOSED IN TIME, with 0:39 to spare.

    """
  expect_result("-v drill.json", drill, CommandResult { exit_code: 0, stdout })
}

test "a sensor that's back in the very second that a gate gets its power is too late to hold it"
    with scenarios {
  drill = west_back_at(42)
  stdout = """
      0:00  Water at 300 cm is due at 4:00.
      0:00  Openings, cm:   60  60  60
      0:00  West is ordered from 60 to 35 cm on its main drive.
      0:00  Mid is ordered from 60 to 35 cm on its main drive.
      0:00  East is ordered from 60 to 35 cm on its main drive.
      0:13  East sticks at 55 cm. Its backup drive will be tried.
      0:27  Mid reports 35 cm.
      0:32  West's sensor is silent. It may be anywhere from 35 to 60 cm.
      0:32  New plan, to:   60  30   0
      0:32  Stage 1 done:   60? 35  55
      0:32  East is ordered from 55 to 30 cm on its backup drive.
      0:42  Mid is ordered from 35 to 30 cm on its main drive.
      0:42  West's sensor is back, and reports 35 cm.
      0:42  West reports 35 cm.
      0:42  New plan, to:    0   0   0
      0:49  Mid reports 30 cm.
      1:32  East reports 30 cm.
      1:32  Stage 2 done:   35  30  30
      1:32  East is ordered from 30 to 5 cm on its backup drive.
      1:42  West is ordered from 35 to 10 cm on its main drive.
      1:42  Mid is ordered from 30 to 5 cm on its main drive.
      2:09  West reports 10 cm.
      2:09  Mid reports 5 cm.
      2:32  East reports 5 cm.
      2:32  Stage 3 done:   10   5   5
      2:32  East is ordered from 5 to 0 cm on its backup drive.
      2:42  West is ordered from 10 to 0 cm on its main drive.
      2:42  Mid is ordered from 5 to 0 cm on its main drive.
      2:49  Mid reports 0 cm.
      2:52  East reports 0 cm.
      2:54  West reports 0 cm.
      2:54  Stage 4 done:    0   0   0

    Gate  Open to the water  Opening left  Widest gap to next  State
    West               0 cm          0 cm          5 of 30 cm  closed at 2:54
    Mid                0 cm          0 cm         22 of 30 cm  closed at 2:49
    East               0 cm          0 cm                      closed at 2:52, on its backup drive

    Peak load: 200 of 200 kW.
    CLOSED IN TIME, with 1:06 to spare.

    """
  expect_result("-v drill.json", drill, CommandResult { exit_code: 0, stdout })
}

test "a gate that's waiting for room leaves the power to others" with scenarios {
  var site = short_order_site(["West", "Mid", "East"], [50, 70, 50], shortest_order_cm: 15)
  site.available_kw = 50
  for gate, speed in [30, 120, 120] { site.gates[gate].main.cm_per_minute = speed }
  drill = drill_with(site, arrives_at_second: 200)
  stdout = """
      0:00  Water at 300 cm is due at 3:20.
      0:00  Openings, cm:   50  70  50
      0:00  Mid is ordered from 70 to 45 cm on its main drive.
      0:15  Mid reports 45 cm.
      0:15  West is ordered from 50 to 25 cm on its main drive.
      1:00  Openings, cm:   50v 45  50
      1:07  West reports 25 cm.
      1:07  East is ordered from 50 to 25 cm on its main drive.
      1:22  East reports 25 cm.
      1:22  Mid is ordered from 45 to 20 cm on its main drive.
      1:37  Mid reports 20 cm.
      1:37  West is ordered from 25 to 0 cm on its main drive.
      2:00  Openings, cm:   25v 20  25
      2:29  West reports 0 cm.
      2:29  East is ordered from 25 to 0 cm on its main drive.
      2:44  East reports 0 cm.
      2:44  Mid is ordered from 20 to 0 cm on its main drive.
      2:56  Mid reports 0 cm.
      2:56  Openings, cm:    0   0   0

    Gate  Open to the water  Opening left  Widest gap to next  State
    West               0 cm          0 cm         20 of 30 cm  closed at 2:29
    Mid                0 cm          0 cm         20 of 30 cm  closed at 2:56
    East               0 cm          0 cm                      closed at 2:44

    Peak load: 50 of 50 kW.
    CLOSED IN TIME, with 0:24 to spare.

    """
  expect_result("--rolling -v drill.json", drill, CommandResult { exit_code: 0, stdout })
}

// What waiting costs.

test "a shortest order just above the allowed difference about doubles the closing time"
    with scenarios {
  (shortest_order_cm, ends_at, start_count) = each((30, "4:02", 84), (31, "7:31", 51))
  site = Site { ..heavy_site(List.filled(6, 400)), max_difference_cm: 30, shortest_order_cm }
  expect_closing(each("", "--rolling"), drill_with(site, level_cm: 320), ends_at, start_count)
}
