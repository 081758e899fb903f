# Notes

## Open questions about the spec
- **May the tracker jump to the best voltage when a sweep ends?** The jump would either visit a grid
  voltage twice, or be more than one step between sweeps. So it doesn't: it returns there one step a
  tick. That makes a sweep cost more than on an inverter that jumps, most of all with a small step:
  3% of the energy by default, and 37% with `--step 0.2`.
- **One tracker for the field, or one for each string?** The spec speaks of one. Each row is one
  string, and all the strings are in parallel on that tracker.
- **What had the strings "available"?** Here it's the most that the field could give at one voltage
  within the inverter's limits, which is what a perfect tracker would harvest. Power that's lost to
  mismatch between strings, or that lies outside the limits, isn't counted against the tracker.
  Nothing warns of it, which could mislead someone who's sizing an inverter. Under a clear sky,
  `--modules 30` shows 98% harvested, though the upper limit hides 14% of the field's energy. With
  `--modules 6` the strings never reach the lower limit, and the report is all zeros. The
  alternative is a line in the report for the energy that's outside the limits.
- **Should more bypass diodes help?** Each module has one light, as the spec says, so its diodes
  conduct together, and more of them only add to the drop. The default field has 2043 Wh available
  with one diode, and 2032 Wh with six. To show their benefit, each diode's cells would need their
  own light.
- **Should a shadow's edge be limited by the cloud's size?** The cover is measured to the middle of
  the edges, and wide edges run together. With the default edge of 10 m, `--cloud-size 20
  --cloud-cover 0.05` leaves only 28% of the ground in full sun, and none in full shade. The
  alternative is to refuse such an edge.
- **Do fields of a few milliamperes matter?** Where a step changes the power by less than 1 mW, the
  tracker may stall on a slope, and that's counted as lost in other tracking. The alternative is a
  finer unit of power.

## Rules that must always hold
1. The tracker never commands a voltage outside the inverter's limits.
2. Between sweeps, the command changes by at most one step a tick.
3. A sweep starts at every interval, and visits each grid voltage exactly once.
4. A run never harvests more energy than the strings had available.
5. A string's curve obeys the diode equation, with shaded modules bypassed.
6. The tracker is only said to sit on a local peak when there's a higher peak beyond a valley. While
   it circles on such a hill in steady light, every tick is marked.
7. The same options always give the same output.

## Other rules
- Cells are at 25 °C, and have no reverse breakdown. The sun doesn't move, and rows don't shade each
  other.
- A module's light is even, so its bypass diodes conduct together, each with a fixed drop. Their
  number only sets the voltage that a bypassed module costs. With none, it's never bypassed.
- Each string has an ideal blocking diode, so a shaded string never draws current from the others.
- Rows run from west to east, and string 1 is the southernmost.
- Clouds keep their shapes as they move, so with no wind the shadows stand still. The cloud cover is
  a share of all the ground, and a short run may see more or less of it.
- Voltages are multiples of 0.1 V, and powers are rounded to 1 mW. The inverter reaches its command
  at once, and measures power exactly.
- The first sweep starts at time 0. A sweep visits one voltage a tick, upward from the lower limit,
  so it only visits the upper limit if that's on the grid. The lowest voltage wins a tie.
- The sweep interval has to be longer than a sweep. The next sweep interrupts a return that isn't
  finished, and the end of the run cuts either short.
- The duration and the sweep interval have to be whole numbers of ticks.
- The tracker takes a shorter step to land on a limit or on the sweep's best voltage. It turns back
  at a limit, and otherwise goes down while it measures no power. It also turns back if a step
  leaves the power as it was.
- A limit counts as a local peak if the power rises toward it. Zero power never does, and nor does
  level ground partway up a slope.
- The report lists only the stretches that last `--min-stretch`, which is 1 s by default. Its totals
  and `series` include the shorter ones.
- The options' ranges are far wider than real equipment needs, and keep the arithmetic finite.
