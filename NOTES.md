# Notes

## Open questions about the spec
- **Is a sensor that fails while its gate rests "silent"?** Decided: not until it misses the report at
  the end of a movement. Until then its last report stands, or the opening in the file. So the gate
  gets one more order, and one that's shut still counts as closed, with no word of its sensor. The
  alternative is to check every sensor each second, and hold such a gate and flag it in the report.
- **May a gate with a silent sensor be ordered further?** Decided: no. It gets no new order until it
  reports, so its "last ordered movement" always begins at a reported position.
- **Is a silent sensor waited for once the water has arrived?** Decided: only while other gates move.
  So a dropout of a few seconds can then end the drill with sound gates left open. The alternative is
  to wait for a set time, which the drill file would have to give.
- **What does a jammed motor draw?** Decided: its running power, as a drive with a torque limiter
  does. If a stalled motor can draw its starting power, set `run_kw` equal to `start_kw`.
- **Does the drill stop when the water arrives?** Decided: no. Gates that can still move keep closing,
  and the report gives the openings at both times.
- **What does the predicted level change?** Decided: nothing but the report. Every gate should be shut
  by the time that the water arrives, however high it is.

## Rules that must always hold
1. No order could put neighboring gates further apart than is allowed, even if one of them stops.
2. A gate with a silent sensor is taken to be anywhere along its last ordered movement.
3. Starting a motor never takes the load above the available power.
4. A gate that sticks is tried on its backup drive before it's given up.
5. When a gate is given up, the others still close as far as rule 1 lets them.
6. The report never shows a gate as more closed than it is.

## Other rules
- All the gates share one sill, so their difference in height is their difference in opening. They're
  never raised.
- A sensor may be silent, but doesn't lie. A drive halts its gate at the end of the order, and obeys
  a stop, even while the sensor is silent.
- A stage ends when all its motors are off, so the slowest movement sets its length.
- Power is offered in the second that it comes free, first to the movements that were longest when
  the stage began. A smaller motor may start ahead of one that doesn't fit.
- A gate that falls short of its order has stuck. Its backup drive is tried from the next stage, and
  is then kept for the rest of the drill. A gate that's given up isn't tried again.
- A silent gate is listened for every second. If nothing else can move, the drill waits for it until
  the water arrives, and no longer.
- A new plan is announced in the second that it changes, even during a stage, and no order passes it.
- A gate counts as closed only when it has reported 0 cm. Doing so in the very second that the water
  arrives is in time.
- If a gate is moving when the water arrives, its opening then is given as its whole movement.
- A drill is refused if two gates share a name, neighbors begin too far apart, a drive could never get
  the power to start or runs on more than it starts with, a fault names a gate or a drive that isn't
  there, or a field is unknown. Spaces around a name, or another way to type its accents, don't make
  it a different one. A fault has to spell its gate's name exactly.
- No number may be above 1,000,000,000, so that the arithmetic can't overflow.
- Time passes in whole seconds, and a drill gives the same output on every run and at any `--speed`.
  Each second is simulated, so 1,000 gates over a whole day take a few real seconds. A wait of years,
  for a silent sensor or a jammed motor, takes minutes.
