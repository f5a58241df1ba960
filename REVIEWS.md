# Reviews

## 2027-01-08, of a0a67c2
No bug found.

### For the owner to decide
These follow the ticket and NOTES.md, but could hurt. The first two use this drill: 20 gates that
begin at 400, 399, … 381 cm; each with a main drive of 120 cm a minute that starts on 150 kW for 3
seconds and runs on 55; 3,000 kW; `max_difference_cm`, `step_cm` and `shortest_order_cm` all 50; and
the water at 15:00. Both go the same in stages and rolling.

1. **With a shortest order, one silent sensor can hold the whole row wide open to the water.** Make
   the first gate's sensor silent from second 0. At 0:33 the plan says that 12 gates can shut, but no
   other gate gets an order before the water arrives. The second gate has room for 49 cm, so it waits,
   and each of the rest waits for the one before. All 20 meet the water 381 cm open or more, and the
   drill ends at 67:23. Without the field, those 12 are shut in time. A level row suffers less: with
   20 level gates and 90 cm allowed, 8 are open to the water and not 5. This is the second open
   question in NOTES.md, which speaks only of gates "near" the silent one. Should a gate stop waiting
   for a silent neighbor some time before the water?
2. **A shortest order can make a sound barrier late, and save no start.** With no fault, that drill
   closes at 15:15, and without the field at 3:44. In stages, both take 160 starts. The gates set off
   one after another, since each is 1 cm short of room until its neighbor has moved. Is that wanted?
3. **A sensor that fails at rest isn't noticed.** One gate at 0 cm, with its sensor silent from second
   0 for good, gives "CLOSED IN TIME" and exit code 0, and no word of the sensor. The gate really is
   shut, but should the report say that it has a dead sensor?

### What was tried
- 6,000 random drills of 1 to 25 gates, with jams, silences, limits for single pairs and shortest
  orders, each run both ways with `-v`. A separate checker replayed what was printed, and checked the
  gaps, the load, each order's length, the plans, the waits, idle power, the report and the exit code.
  It found nothing wrong.
- Files that are cut short, doubled, empty, in UTF-16, with a byte order mark, or with repeated or
  unknown fields; the edges of `shortest_order_cm` and `--speed`; names in other scripts or with
  invisible characters; a link, a folder, a full disk, and the program piped into itself.
- Rows of 62 to 20,000 gates, with little power, tight limits or a silent sensor. The slowest took
  15 s, for 1,000 gates over three simulated days. A wait of 10,000,000 seconds took 9 s.
- Two slips in a scratch copy, to see what the claims permit: every order cut to 1 cm, and a rolling
  closure that tells the planner that no sensor is awaited. `stet prove` passed with both in place, so
  rule 11 is proved for the choice of gates, and not for the orders that are then given.

## 2027-01-08, a second review, of d03a8df
No bug found.

### For the owner to decide
These follow the tickets and NOTES.md, but could hurt. In each, a motor takes 3 seconds to start.

1. **Rolling, small motors can keep a large one from its power until the barrier is late.** Three
   gates at 400 cm, with 320 kW, `step_cm` 50, `max_difference_cm` 400, no faults, and the water at
   10:00. The first goes 60 cm a minute, starts on 300 kW and runs on 55. The others go 60 and 70 cm
   a minute, start on 60 kW and run on 40. In stages, they close at 7:28. Rolling, the first is ready
   from 0:53, but gets no order until 6:14, since each small motor starts again while the other still
   runs. It closes at 12:28. Both ways take 24 starts, so README.md's one reason for a slower rolling
   closure, more starts, doesn't cover this. With 60 cm allowed, rolling takes 9:05. Should power be
   saved up for the gate that's first in line?
2. **A shortest order just above the allowed difference nearly doubles the closing time.** Six gates
   at 400 cm that go 120 cm a minute, start on 150 kW and run on 55, with 3,000 kW, `step_cm` 50,
   `max_difference_cm` 30, no faults, and the water at 5:00. With `shortest_order_cm` 30, they close
   at 4:02. With 31, only every other gate moves at a time, and they close at 7:31, both ways. It does
   save starts: 51 against 84. Should README.md or the program warn of that setting?
3. **"CLOSED LATE" can be said of a barrier that was shut in time, with no word of why.** Two of those
   gates, with 3,000 kW, `step_cm` and `max_difference_cm` 400, and the water at 3:25. Make one's
   sensor silent from second 203 until 207. Both are really shut at 3:23, but that one is given as
   "0 to 400 cm" open to the water and "closed at 3:27", with exit code 1, both ways. A gate only
   counts as closed once it reports, so that's by the rules. But the dropout ends within
   `patience_seconds`, so nothing mentions the sensor. Should a dropout that delays a report be shown?

### What was tried
- A separate model that predicts every line of `-v` output, apart from its spacing, and the exit code.
  That includes the second in which each jam or silence is noticed, the widest gaps and the peak load.
  It matched on 10,000 drills of 1 to 9 gates, each run both ways. These had the water and dropouts
  aimed within a second of other events, jams within 1 cm of a whole number of steps, flickering
  sensors, a patience of 0 to 70 seconds, and waits of 0 to 900. The model was written after reading
  the code, and was changed once to match it: during a stage, a gate that waits for power is ordered
  before that second's returning sensors, new plan and water. NOTES.md only fixes that order for
  rolling. No order passed the last plan printed. The 24 given cases pass too.
- `--speed 100` into a pipe, where every line came within 4 ms of its time. A paced drill that's
  suspended and resumed prints the same. One that's interrupted, terminated or hung up on ends by that
  signal, with no panic and no verdict.
- One drill of 62 gates with 31,000 dropouts, on one processor, and 48 times with 24 running at once.
  The output never differed.
- Values of the wrong kind, such as `null`, `"20"`, `20.0`, `2e1` and numbers that would wrap around;
  faults with their `type` last, doubled or escaped, with the other type's fields, or nested 200,000
  deep; a pipe as the file, a file name that isn't UTF-8, and closed standard input or output.
- Time and memory for 62 gates in steps of 1 cm, for 62 jams with a day's patience, and for 300 gates
  with a shortest order behind a dead sensor. None took over 2 s or 30 MB. From "Stage 1000" on, the
  openings are printed one place further right, which does no harm.
- Closing the sample storm's barrier with no faults, on 150 to 695 kW. More power never slowed the
  stages. It slowed a rolling closure by 11 seconds at most.
