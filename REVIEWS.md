# Reviews

## 2027-01-08, of a0a67c2
No bug found.

### For the owner to decide
These follow the ticket and NOTES.md, but could hurt. The first two use this drill: 20 gates that
begin at 400, 399, … 381 cm; each with a main drive of 120 cm a minute that starts on 150 kW for 3
seconds and runs on 55; 3,000 kW; `max_difference_cm`, `step_cm` and `shortest_order_cm` all 50; and
the water at 15:00. Both go the same in stages and rolling.

1. **With a shortest order, one silent sensor can hold the whole row wide open to the water.** Make
   the first gate's sensor silent from second 0. At 0:33 the plan says that 12 gates can shut, but no
   other gate gets an order before the water arrives. The second gate has room for 49 cm, so it waits,
   and each of the rest waits for the one before. All 20 meet the water 381 cm open or more, and the
   drill ends at 67:23. Without the field, those 12 are shut in time. A level row suffers less: with
   20 level gates and 90 cm allowed, 8 are open to the water and not 5. This is the second open
   question in NOTES.md, which speaks only of gates "near" the silent one. Should a gate stop waiting
   for a silent neighbor some time before the water?
2. **A shortest order can make a sound barrier late, and save no start.** With no fault, that drill
   closes at 15:15, and without the field at 3:44. In stages, both take 160 starts. The gates set off
   one after another, since each is 1 cm short of room until its neighbor has moved. Is that wanted?
3. **A sensor that fails at rest isn't noticed.** One gate at 0 cm, with its sensor silent from second
   0 for good, gives "CLOSED IN TIME" and exit code 0, and no word of the sensor. The gate really is
   shut, but should the report say that it has a dead sensor?

### What was tried
- 6,000 random drills of 1 to 25 gates, with jams, silences, limits for single pairs and shortest
  orders, each run both ways with `-v`. A separate checker replayed what was printed, and checked the
  gaps, the load, each order's length, the plans, the waits, idle power, the report and the exit code.
  It found nothing wrong.
- Files that are cut short, doubled, empty, in UTF-16, with a byte order mark, or with repeated or
  unknown fields; the edges of `shortest_order_cm` and `--speed`; names in other scripts or with
  invisible characters; a link, a folder, a full disk, and the program piped into itself.
- Rows of 62 to 20,000 gates, with little power, tight limits or a silent sensor. The slowest took
  15 s, for 1,000 gates over three simulated days. A wait of 10,000,000 seconds took 9 s.
- Two slips in a scratch copy, to see what the claims permit: every order cut to 1 cm, and a rolling
  closure that tells the planner that no sensor is awaited. `stet prove` passed with both in place, so
  rule 11 is proved for the choice of gates, and not for the orders that are then given.
