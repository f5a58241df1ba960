# Storm Barrier Closing Drill

`barrier-drill` closes a simulated row of sea gates before a predicted water level arrives. In each
stage, every gate that safely can is ordered one short step down. The gates move at the same time,
each followed by a task of its own, and their motors start as power allows. A gate that sticks is
tried on its backup drive, and the others are replanned around one that stays stuck or goes silent.

    stet release -o out/barrier-drill                  # builds it
    out/barrier-drill drills/storm.json                # the timeline and the report, at once
    out/barrier-drill --speed 60 -v drills/storm.json  # a minute each second, with every order

It exits with 0 if every gate reported closed in time, with 1 if not, and with 2 if the drill can't
be read or run. Part of what that drill prints:

      2:09  South's sensor is silent. It may be anywhere from 300 to 350 cm.
      2:09  Stage 2 done:   300  300  300  300  300  350?
      2:09  New plan, to:    50  110  170  230  290  350
      2:39  Harbor sticks at 270 cm. Its backup drive will be tried.
    ...
    Gate       Open to the water  Opening left  Widest gap to next  State
    North                  70 cm         70 cm         60 of 60 cm  held by a neighbor
    Harbor                130 cm        130 cm         60 of 60 cm  stuck

Times are minutes and seconds. The columns are the gates' openings in centimeters, and `350?` is the
most that a silent gate may be open. A new plan says how far down each gate may still go. "Open to
the water" is the opening when the water arrives, and "Opening left" is the one when the drill ends.

## The drill file
It's JSON, as in [drills/storm.json](drills/storm.json), and `-` reads it from standard input. All
numbers are whole.

| Field | Meaning |
|-|-|
| `water.level_cm`, `.arrives_at_second` | The prediction |
| `barrier.available_kw` | The power for all the motors |
| `barrier.max_difference_cm` | How far apart neighboring gates may be |
| `barrier.step_cm` | The longest movement in one order |
| `barrier.patience_seconds` | How late a gate may be before its motor is stopped. 5 if left out |
| `barrier.gates` | The row, in order. Each has a `name`, an `opening_cm` (0 is closed) and a `main` drive, and may have a `backup` drive and its own `max_difference_to_next_cm` |
| a drive | It draws `start_kw` for `start_seconds`, and then moves at `cm_per_minute` and draws `run_kw` |
| `faults` | Optional. Only the simulator is told of them |
| a fault of `"type": "jam"` | That `gate`'s `drive` (`main` or `backup`) can't take it below `at_cm` |
| a fault of `"type": "silence"` | That `gate`'s sensor is silent at `from_second`, and back at `until_second` if there is one |

## How sure it is
Proved, for any barrier, of the rules that every order goes through (src/barrier.stet):
- No order could put neighbors further apart than is allowed, wherever along its order each stops.
- A gate is taken to be anywhere along its last ordered movement until its sensor reports, and gets
  no other order until then.
- The starting and running power of the motors that are on never adds up to more than is available,
  and a motor's running power is only freed after it has been told to stop. That its starting power
  is held for all of `start_seconds` is only tested.
- A gate is only given up after it fell short on its backup drive, or if it has none.
- An order for a resting, open gate is only refused if a neighbor or the power rules it out.

Also proved: a new plan keeps neighbors within their limits, and leaves a gate open only if it's
stuck or silent, or a neighbor in the plan holds it there.

Checked as it runs: the drill file is valid, and a reported position is within the ordered movement.

Only tested, by examples and by generated drills that the simulator measures for itself: that a drill
ends, that the gates really get as far as a slow model says they could, and that the report's
openings cover the real ones. Noticing a jam early, the timeline's times and wording, the clock and
the simulator are tested by examples.
