# Notes

## Rules that must always hold
All but rule 9 hold both in stages and when rolling.

1. No order could put neighboring gates further apart than is allowed, even if one of them stops.
2. Until a silent sensor reports, its gate is taken to be anywhere along its last ordered movement,
   gets no new order, and is never called closed.
3. Starting a motor never takes the load above the available power.
4. A gate that sticks is tried on its backup drive before it's given up.
5. When a gate is given up, the others still close as far as rule 1 lets them. A drill ends with each
   gate where the last plan says, or shut if there was none.
6. The report never shows a gate as more closed than it is.
7. A drill never ends with a sensor silent before the water has arrived and that sensor has had its
   whole wait.
8. A drill ends, even if a sensor never comes back.
9. In a rolling drill, no second ends with a ready gate waiting whose motor could start on the power
   that's left.
10. If a drill ends with no sensor silent both ways, it leaves each gate at the same opening both ways.
11. A gate waits for room only while a neighbor that's in its way is moving or ready, and meanwhile
    takes no power and keeps no other gate from starting. No motor is started for too short an order
    when waiting for a moving neighbor would give it a long enough one, even if that lengthens a stage.
12. Whenever a sensor delays a gate's report of its arrival, the timeline says so.

## Other rules
- All the gates share one sill, so their difference in height is their difference in opening. They're
  never raised.
- A sensor may be silent, but doesn't lie. A drive halts its gate at the end of the order, and obeys
  a stop, even while the sensor is silent.
- A sensor that fails while its gate rests isn't silent until it misses the report at the end of a
  movement. A gate doesn't move with its motor off, so its last report stands, or the opening in the
  file. So the gate gets one more order, and one that's shut still counts as closed.
- A jammed motor draws its running power.
- Closing goes on after the water arrives.
- The predicted level is only shown.
- A stage ends when all its motors are off, so the slowest movement sets its length.
- In a stage, power is offered in the second that it comes free, first to the movements that were
  longest when the stage began. A smaller motor may start ahead of one that doesn't fit.
- A gate that falls short of its order has stuck. Its backup drive is tried from the next stage, or
  from that same second when rolling, and is then kept for the rest of the drill. A gate that's given
  up isn't tried again.
- In each second of a rolling drill, things happen and are printed in this order: movements end, in
  the order in which their motors started; sensors that are back are heard, in row order; a new plan
  is announced; the water arrives; orders are given; the openings are shown; and the wait for silent
  sensors is declared over.
- Every silent sensor is listened for in every second of the drill, even after its own wait. One
  that's back in the very second in which the drill would end is heard, and closing goes on.
- A new plan is announced in the second that it changes, even during a stage, and no order passes it.
- A gate counts as closed only when it has reported 0 cm. Doing so in the very second that the water
  arrives is in time.
- If a gate is moving when the water arrives, its opening then is given as its whole movement.
- A drill is refused if two gates share a name, neighbors begin too far apart, a drive could never get
  the power to start or runs on more than it starts with, a fault names a gate or a drive that isn't
  there, or a field is unknown. Spaces around a name, or another way to type its accents, don't make
  it a different one. A fault has to spell its gate's name exactly.
- No number may be above 1,000,000,000, so that the arithmetic can't overflow.
- Time passes in whole seconds, and a drill gives the same output on every run and at any `--speed`.
  Each second is simulated, so 1,000 gates over a whole day take a few real seconds. A wait of years,
  for a silent sensor or a jammed motor, takes minutes.
