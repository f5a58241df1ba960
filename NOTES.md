# Notes

## Open questions about the spec
- **May a gate with a silent sensor be ordered further?** Decided: no. It gets no new order until it
  reports, so its "last ordered movement" always begins at a reported position.
- **What does a jammed motor draw?** Decided: its running power, as a drive with a torque limiter
  does. If a stalled motor can draw its starting power, set `run_kw` equal to `start_kw`.
- **Does the drill stop when the water arrives?** Decided: no. Gates that can still move keep closing,
  and the report gives the openings at both times.
- **What does the predicted level change?** Decided: nothing but the report. Every gate should be shut
  by the time that the water arrives, however high it is.

## Rules that must always hold
1. No order could put neighboring gates further apart than is allowed, even if one of them stops.
2. A gate with a silent sensor is taken to be anywhere along its last ordered movement.
3. Starting a motor never takes the load above the available power.
4. A gate that sticks is tried on its backup drive before it's given up.
5. When a gate is given up, the others still close as far as rule 1 lets them.
6. The report never shows a gate as more closed than it is.
