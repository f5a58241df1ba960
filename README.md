# Storm Barrier Closing Drill

`barrier-drill` lets the operators of a storm barrier practice closing its row of sea gates before a
predicted water level arrives. You describe the gates, the power for their motors and how far apart
neighboring gates may be, and you can add faults, such as a drive that jams or a sensor that goes
silent. The program closes a simulated barrier within those limits, and works around each fault as it
finds it. It tells you what happened, how open each gate was left, and whether the barrier closed in
time. It doesn't control real gates.

## Running a drill
Build the program once, with `stet release -o out/barrier-drill`.

This drill, [drills/jam.json](drills/jam.json), has two gates that are 60 cm open, and three minutes
to close them. Both of West's drives will jam on the way down.

```json
{
  "water": {"level_cm": 300, "arrives_at_second": 180},
  "barrier": {
    "available_kw": 80,
    "max_difference_cm": 30,
    "step_cm": 20,
    "gates": [
      {"name": "West", "opening_cm": 60,
       "main": {"cm_per_minute": 60, "start_kw": 50, "start_seconds": 2, "run_kw": 20},
       "backup": {"cm_per_minute": 30, "start_kw": 30, "start_seconds": 3, "run_kw": 10}},
      {"name": "East", "opening_cm": 60,
       "main": {"cm_per_minute": 60, "start_kw": 50, "start_seconds": 2, "run_kw": 20}}
    ]
  },
  "faults": [
    {"type": "jam", "gate": "West", "drive": "main", "at_cm": 50},
    {"type": "jam", "gate": "West", "drive": "backup", "at_cm": 35}
  ]
}
```

Run it like this:

```console
$ out/barrier-drill drills/jam.json
  0:00  Water at 300 cm is due at 3:00.
  0:00  Openings, cm:   60  60
  0:18  West sticks at 50 cm. Its backup drive will be tried.
  0:24  Stage 1 done:   50  40
  1:04  West sticks at 35 cm on its backup drive too.
  1:04  New plan, to:   35   5
  1:04  Stage 2 done:   35  20
  1:21  Stage 3 done:   35   5

Gate  Open to the water  Opening left  Widest gap to next  State
West              35 cm         35 cm         30 of 30 cm  stuck
East               5 cm          5 cm                      held by a neighbor

Peak load: 80 of 80 kW.
NOT CLOSED: 2 gates may still be open.
```

Add `-v` to see every order and every gate's report, or `--speed 60` to play a minute of the drill in
each real second. `--rolling` closes the gates in another way, which is described below. Give `-` in
place of the file's name to read the drill from standard input.

## Reading the result
**The timeline** comes first, with its times in minutes and seconds. A row of numbers gives each gate's
opening in centimeters, where 0 is shut. The gates go down in stages. In each stage, every gate that
has the room is ordered one short step down, and the motors start as power allows.

A gate that sticks is tried on its backup drive, and is given up if it sticks again or has none. When
a gate is given up or its sensor is silent, a new plan says how far down each gate may still go. Here
East has to stop at 5 cm, since it may not be more than 30 cm below West. A silent gate's opening has
a question mark, as in `350?`, and is the most that it may be open.

**The table** has a row for each gate. "Open to the water" is its opening when the water arrives, and
"Opening left" is its opening when the drill ends. "Widest gap to next" is the furthest that it ever
was from the next gate, beside what's allowed. Below the table is the most power that the motors drew.

**The last line** is the verdict, which is CLOSED IN TIME, CLOSED LATE or NOT CLOSED. The program exits
with 0 if every gate reported closed in time, with 1 if not, and with 2 if the drill can't be read or
run. If its output can't be written, it doesn't exit with 0.

## The drill file
A drill file is JSON, and all its numbers are whole. [drills/storm.json](drills/storm.json) is a
larger example, with six gates and a silent sensor.

| Field | Meaning |
|-|-|
| `water.level_cm`, `.arrives_at_second` | The prediction |
| `barrier.available_kw` | The power for all the motors |
| `barrier.max_difference_cm` | How far apart neighboring gates may be |
| `barrier.step_cm` | The longest movement in one order |
| `barrier.shortest_order_cm` | The shortest movement that's worth starting a motor for. From 1 to `step_cm`, and 1 if left out |
| `barrier.patience_seconds` | How late a gate may be before its motor is stopped. 5 if left out |
| `barrier.sensor_wait_seconds` | How long a silent sensor is waited for, even after the water has arrived. From 0 to 86,400, and 300 if left out |
| `barrier.gates` | The row, in order. Each has a `name`, an `opening_cm` (0 is closed) and a `main` drive, and may have a `backup` drive and its own `max_difference_to_next_cm` |
| a drive | It draws `start_kw` for `start_seconds`, and then moves at `cm_per_minute` and draws `run_kw` |
| `faults` | Optional. Only the simulator is told of them |
| a fault of `"type": "jam"` | That `gate`'s `drive` (`main` or `backup`) can't take it below `at_cm` |
| a fault of `"type": "silence"` | That `gate`'s sensor is silent at `from_second`, and back at `until_second` if there is one |

## A rolling closure
With `--rolling`, no gate waits for a stage to end. It works with `-v`, `--speed` and standard input.

- Orders are given in every second. A gate is ready if its motor is off, it's neither silent nor
  given up, it can safely go down, and it isn't waiting for room. That may be in the very second that
  it or a neighbor reports, that a neighbor falls silent, or that it turns to its backup drive.
- An order goes as far as it would in a stage, and isn't lengthened once given. A moving or silent
  neighbor counts as at the top of its movement.
- Ready gates are offered power by the time that they still need, longest first, and in row order on
  a tie. That's one start of the current drive, plus its travel down to the latest plan, or to 0 cm
  if there's none, rounded up to a whole second. A motor that doesn't fit is passed over, and later
  ones that fit still start.

There are no "Stage" lines. The openings are shown at each whole minute and in the drill's last
second, unless they'd repeat the last ones shown. A gate whose motor is on shows the top of its
movement, and a `v`:

      2:00  Openings, cm:   300v 300v 280v 290v 300  350?

The other lines, the wait for sensors, the report and the exit codes follow the same rules both ways.

Rolling isn't always quicker, so run a drill both ways:

- It can take more motor starts, each with its full starting time and power.
- Power isn't saved up for the gate that's first in line, so small motors that keep starting can keep
  a large one waiting. With 320 kW for one motor that starts on 300 and two that start on 60, three
  sound gates can take 12:28 rolling and 7:28 in stages, with 24 starts each.

## Sparing the motors
Every start wears a motor, so a site may set `shortest_order_cm`. A gate whose order would be shorter
waits for room, on either drive, but only for a neighbor that's coming:

- A neighbor is in a gate's way if it keeps that gate both from an order of `shortest_order_cm` and
  from reaching the latest plan, or 0 cm if there's none. It counts as at the top of its movement.
- A gate that could go down waits only if a neighbor that's in its way is moving or ready. Otherwise
  it's ready, however short its order. So it never waits for a neighbor that's silent, given up or
  itself waiting for room. A neighbor that only lacks power is ready.
- Where two resting neighbors are each in the other's way, the more open one doesn't wait for the
  other. On a tie, that's the one that is first, third, fifth and so on in the row.

A waiting gate takes no power, and nothing is printed for it. Rolling, all this is decided in every
second. In stages, it's decided as a stage begins, and a gate that has to wait sits that stage out.
If a sensor comes back while a gate of the stage waits for power, that gate still isn't started for a
short order that a moving neighbor is about to make long enough. It stays in its stage and waits for
that neighbor, even if that lengthens the stage.

**A shortest order near or above the allowed difference can about double the closing time,** since
neighbors then take turns to move. Six level gates that may differ by 30 cm close at 4:02 with a
shortest order of 30, and at 7:31 with 31. In a row that isn't level, 30 or a little less can do it.

## Waiting for a silent sensor
A sensor's wait begins in the second of its "sensor is silent" line, and is over
`sensor_wait_seconds` later. Each new such line begins a whole new wait. When no gate is moving or
can move, the drill goes on until the water has arrived and the wait is over for every sensor that's
still silent. If one comes back, closing goes on from its report, but a report that comes after the
water doesn't change "Open to the water". A drill that ends with a sensor silent says so in the last
line of its timeline:

      5:49  The wait for silent sensors is over.

A dropout that ends within `patience_seconds` of when a gate should have arrived gets no "sensor is
silent" line, but can still make a barrier late. So if it delays that gate's report, the timeline says
so, with or without `-v`. The delay counts from the second in which the gate's start and travel should
have ended. A gate that sticks gets no such line.

      3:27  G1's sensor dropped out, which delayed its report by 0:04.

## What is proved, and what is only tested
Something that's proved holds for every barrier. Something that's only tested has been tried on
examples and on generated drills. The proofs are about what the program knows of the gates and what it
orders, both in stages and when rolling. It's only tested that this matches the simulated gates.

**Neighbors stay close.** It's proved that no order could put two neighbors further apart than is
allowed, wherever either of them stops, and that no motor starts without such an order.

**A silent gate may be anywhere along its order.** It's proved that the program assumes so, and gives
that gate no other order, until its sensor reports with the motor off. A sensor is silent once it has
missed the report at the end of a movement, so one that fails at rest isn't noticed until then. It's
only tested that a silent sensor is listened for in every second.

**The motors never take too much power.** It's proved that the power set aside for them never exceeds
what's available. A motor keeps its starting power for `start_seconds` ticks of the drill's clock, and
its running power until it has been told to stop. It's only tested that a tick lasts one second, and
that the start time is that of the right drive.

**The backup drive is tried.** It's proved that a gate is only given up after it fell short on its
backup drive, or if it has none. It's only tested that a sound drive is never stopped early and blamed.

**The gates close as far as they may.** It's proved that a drill only ends once no gate can move, and
that each is then where the last plan says, or shut if there was none. A silent gate counts as at its
widest. No safe ending has any gate lower, unless it moves a stuck or silent one. That ending may come
long after the water. It's only tested that each plan is printed rightly, and before any order that
needs it.

**Stages and rolling leave the same openings.** This is proved of two endings with no sensor silent,
provided that neither took a gate below where it was given up in the other. It's only tested that the
simulated jams meet that condition.

**The report shows no gate as more closed than it is.** Given what was noted during the drill, it's
proved that each gate's row has the whole range that it may be in, at both times, and its pair's own
limit. Neither a gate nor the barrier is called closed while it may be open, and a drill that runs
exits with 0 just if every gate had reported shut by the time the water arrived. Noting the openings as
the water arrives, and the second at which each gate closes, is only tested. So are the measured gaps
and load, the table's layout, and the verdict's words and numbers.

**A silent sensor gets its whole wait.** Going by the times that were noted, it's proved that a drill
only ends with a sensor silent once the water has arrived and that sensor's wait has passed. It's also
proved that a wait isn't put off while its sensor stays silent, and that nothing is left to wait for
once the water has arrived and every wait is over. It's only tested that the right times are noted,
that a drill does end in the first second that it may, and that the timeline says when the wait is
over or a dropout has delayed a report.

**A gate isn't held back without a reason.** It's proved that an order for a resting, open gate is only
refused because of a neighbor or for lack of power. It's also proved that an order which doesn't close
its gate is only shorter than `shortest_order_cm` if it still would be once every moving neighbor had
arrived.

**The right gates are chosen to start.** These things are proved of that choice:

- A gate that could go down is left waiting just if a neighbor that's in its way is moving or ready.
  One whose order is long enough, or closes it, is always ready.
- A gate is only chosen for too short an order if a neighbor that isn't ready keeps it short, and still
  would at the end of any movement that it's making.
- With every motor off, some gate is ready unless all are as low as the plan allows, whichever sensors
  are silent.
- A stage has just the ready gates, and a rolling closure offers power to no others. So a gate that
  waits for room takes no power, though it still limits how far its neighbors may go.
- When rolling, the chosen gates fit the power together, and no other ready gate could start on what
  they leave. A start takes just its own power, and changes no other gate's order.

It's only tested that the program makes that choice whenever it should, starts just those gates, and
orders each as far as the choice assumed. The same goes for the order in which power is offered, for
which of two neighbors goes first when each is in the other's way, and for one start not changing
which other gates are ready.

**A drill begins safely.** It's proved that a drill that's accepted begins with its neighbors close
enough and has the power to start each drive, and that the limits it keeps to are those that were read
from the file. Reading them rightly is only tested.

Some things are checked on every run instead. The program refuses a file that's invalid in any other
way. It stops with an error if a gate reports a position outside its order, a motor is on when a stage
ends, a rolling closure calls on a gate that's busy, or the closing times aren't those of just the
gates that are shut.

The generated drills have up to six gates, with up to three jams to a drive and three silences to a
sensor. They run in stages and rolling, with and without a shortest order. The tests check each event
against the gates' real openings, and against a slow, separate model of the plans, the turns for power,
the arrival times and the ending. They also check the simulator's measurements, what the command
prints, and the order of events within each second of a rolling drill. How soon a jam is noticed,
`--speed` and waits of over 300 seconds are only tested by examples.
