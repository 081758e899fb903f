# Notes

## Open questions about the spec
None.

## Rules that must always hold
1. The tracker never commands a voltage outside the inverter's limits.
2. Between sweeps, the command changes by at most one step a tick.
3. A sweep starts at every interval, and visits each grid voltage exactly once, counting its recheck.
4. A run never harvests more energy than the strings had available.
5. A string's curve obeys the diode equation, with shaded modules bypassed.
6. The tracker is only said to sit on a local peak when there's a higher peak beyond a valley. While
   it circles on such a hill in steady light, every tick is marked. A tracker that's still climbing
   is judged by the hill where its own moves would end up circling in steady light, however many
   steps away that is, short steps and turns at a limit included. Peaks are judged on what the
   inverter takes, so a hill that reaches the power rating is never a local peak. A tracker that's
   stranded past open circuit, with no power at either end of its last step, isn't climbing, and
   isn't marked.
7. The same options always give the same output.
8. Before rounding, the energy lost below the limits, lost above them and left within them adds up
   exactly to the energy at any voltage, and none of them is negative.
9. The energy at any voltage doesn't depend on the inverter's limits or on the tracker's settings.
10. No tick harvests more than the power rating, or than its voltage times the current rating.
11. Before rounding, the harvest, the two kinds of clipping and the three losses add up exactly to
    the available energy, and none is negative.
12. Each row of `size` agrees with the report for that `--max-power`, whatever other ratings are
    listed, with `--recheck` or without.
13. A sweep's best voltage is always one at which that sweep measured its most power.
14. A report says that the tracker never sat on a local peak only if it tracked for at least one
    tick.

## Other rules
- Cells are at 25 °C, and have no reverse breakdown. The sun doesn't move, and rows don't shade each
  other.
- A module has one light, so its bypass diodes conduct together, each with a fixed drop. More than
  one never helps, and only adds to the voltage that a bypassed module costs. With none, it's never
  bypassed.
- All the strings share one tracker.
- Each string has an ideal blocking diode, so a shaded string never draws current from the others.
- Rows run from west to east, and string 1 is the southernmost.
- Clouds keep their shapes as they move, so with no wind the shadows stand still. The cloud cover is
  a share of all the ground, and a short run may see more or less of it.
- A shadow's edge isn't limited by the cloud's size. The cover is measured to the middle of the
  edges, and wide edges run together.
- Voltages are multiples of 0.1 V. The inverter reaches its command at once, and measures power
  exactly.
- Power is counted to 1 mW, so a field of a few milliamperes may stall the tracker on a slope.
  That's counted as lost in other tracking.
- "Available" is the best at one voltage within the limits. Power that's lost to mismatch between
  strings, or that lies outside the limits, isn't counted against the tracker.
- A tick's power at any voltage is the most that the field gives at one multiple of 0.1 V from 0 to
  10000 V, and the lowest voltage wins a tie. What it has over the available power is lost below the
  limits if its voltage is under the lower limit, and otherwise above them.
- Every report ends with the cost of the limits, where what's left within them is the available
  energy. Its shares are of the energy at any voltage, and are left out if that's zero. Each figure
  is rounded by itself.
- The first sweep starts at time 0. A sweep visits one voltage a tick, upward from the lower limit,
  so it only visits the upper limit if that's on the grid. The lowest voltage wins a tie.
- With `--recheck`, every sweep but the first ends with a recheck, at the voltage commanded just
  before it began, even during a return. If that's a grid voltage, the sweep saves it for last, has
  no extra tick, and counts it in `Visited` once it's been visited. Otherwise it's one more tick
  after the grid, which is part of the sweep in all but `Visited`. A recheck wins a tie with any
  other tick of its sweep.
- After a sweep, the tracker returns from its last voltage to its best, one step a tick.
- The sweep interval has to be longer than a sweep. With `--recheck` that counts an extra tick, even
  if no sweep takes one. The next sweep interrupts a return that isn't finished, and the end of the
  run cuts either short.
- The duration and the sweep interval have to be whole numbers of ticks.
- The tracker takes a shorter step to land on a limit or on the sweep's best voltage. It turns back
  at a limit, and otherwise goes down while it measures no power. It also turns back if a step
  leaves the power as it was.
- A limit counts as a local peak if the power rises toward it. Zero power never does, and nor does
  level ground partway up a slope.
- A tracker's moves are foreseen as if both ends of its last step had been measured in this tick's
  light. They end up repeating, and its hill is that of the best voltage among those that repeat,
  even if they run from one limit to the other. The lowest voltage wins a tie. So a marked tracker
  may harvest more than its local peak on its way there.
- At each voltage the inverter takes the least of the field's power, the power rating, and that
  voltage times the current rating. That's what is harvested, and what the tracker measures.
- A tick's usable power is the most that the inverter would take at one voltage within the limits.
  What the available power has over that is clipped: by power if the usable power equals the power
  rating, and otherwise by current. The three losses are counted from the usable power.
- The stretches table's global peak is the usable power, at the lowest voltage that gives it.
- The available power, `best_voltage_v`, the cost of the limits and `curve` ignore the ratings.
- `size` adds up both kinds of clipping before it rounds, so its last digit may differ from the sum
  of a report's two lines.
- The report lists only the stretches that last `--min-stretch`, which is 1 s by default. Its totals
  and `series` include the shorter ones.
- The options' ranges are far wider than real equipment needs, and keep the arithmetic finite.
