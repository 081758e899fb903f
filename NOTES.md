# Notes

## Open questions about the spec
- **May the tracker jump to the best voltage when a sweep ends?** The jump would either visit a grid
  voltage twice, or be more than one step between sweeps. So it doesn't: it returns there one step a
  tick. That makes a sweep cost more than on an inverter that jumps, most of all with a small step.
- **One tracker for the field, or one for each string?** The spec speaks of one. Each row is one
  string, and all the strings are in parallel on that tracker.
- **What had the strings "available"?** Here it's the most that the field could give at one voltage
  within the inverter's limits, which is what a perfect tracker would harvest. Power that's lost to
  mismatch between strings, or that lies outside the limits, isn't counted against the tracker.

## Rules that must always hold
1. The tracker never commands a voltage outside the inverter's limits.
2. Between sweeps, the command changes by at most one step a tick.
3. A sweep starts at every interval, and visits each grid voltage exactly once.
4. A run never harvests more energy than the strings had available.
5. A string's curve obeys the diode equation, with shaded modules bypassed.
6. The tracker is only said to sit on a local peak when there's a higher peak elsewhere.
7. The same options always give the same output.
