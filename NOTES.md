# Notes

## Rules that must always hold
All but rule 9 hold both in stages and when rolling.

1. No order could put neighboring gates further apart than is allowed, even if one of them stops.
2. Until a silent sensor reports, its gate is taken to be anywhere along its last ordered movement,
   gets no new order, and is never called closed.
3. Starting a motor never takes the load above the available power.
4. A gate that sticks is tried on its backup drive before it's given up.
5. When a gate is given up, the others still close as far as rule 1 lets them. A drill ends with each
   gate where the last plan says, or shut if there was none.
6. The report never shows a gate as more closed than it is.
7. A drill never ends with a sensor silent before the water has arrived and that sensor has had its
   whole wait.
8. A drill ends, even if a sensor never comes back.
9. In a rolling drill, no second ends with a ready gate waiting whose motor could start on the power
   that's left.
10. If a drill ends with no sensor silent both ways, it leaves each gate at the same opening both ways.
11. A gate waits for room only while a neighbor that's in its way is moving or ready, and meanwhile
    takes no power and keeps no other gate from starting. No motor is started for too short an order
    when waiting for a moving neighbor would give it a long enough one, even if that lengthens a stage.
12. Whenever a sensor delays a gate's report of its arrival, the timeline says so.

## Other rules
- All the gates share one sill, so their difference in height is their difference in opening. They're
  never raised.
- A sensor may be silent, but doesn't lie. A drive halts its gate at the end of the order, and obeys
  a stop, even while the sensor is silent.
- A gate doesn't move with its motor off. So if its sensor fails at rest, its last report stands, or
  the opening in the file. It gets one more order, or still counts as closed if it's shut.
- Every silent sensor is listened for in every second of the drill, even after its own wait. One
  that's back in the very second in which the drill would end is heard, and closing goes on.
- A gate that falls short of its order has stuck, and a jammed motor draws its running power. The
  backup drive is tried from the next stage, or from that same second when rolling, and is then kept
  for the rest of the drill. A gate that's given up isn't tried again.
- The water's predicted level is only shown, and closing goes on after it arrives. A gate that's moving
  then is given as open to the water by its whole movement. One that reports 0 cm in that very second
  is in time.
- A stage ends when all its gates have had their orders and their motors are off.
- In a stage, power is offered in the second that it comes free, first to the movements that were
  longest when the stage began. A smaller motor may start ahead of one that doesn't fit. A sensor
  that's back in that same second is heard afterwards.
- In each second of a rolling drill, things happen and are printed in this order: movements end, in
  the order in which their motors started; sensors that are back are heard, in row order; a new plan
  is announced; the water arrives; orders are given; the openings are shown; and the wait for silent
  sensors is declared over.
- A new plan is announced in the second that it changes, even during a stage, and no order passes it.
- A drill is refused if two gates share a name, neighbors begin too far apart, a drive could never get
  the power to start or runs on more than it starts with, a fault names a gate or a drive that isn't
  there, a field is unknown, or a number is above 1,000,000,000. Spaces around a name, or another way
  to type its accents, don't make it a different one. A fault has to spell its gate's name exactly.
- Time passes in whole seconds, and a drill gives the same output on every run and at any `--speed`.
  Each second is simulated, so 1,000 gates over a whole day take a few real seconds. A wait of years,
  for a silent sensor or a jammed motor, takes minutes.
