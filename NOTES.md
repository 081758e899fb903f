# Notes

## Open questions about the spec
None.

## Rules that must always hold
1. The tracker never commands a voltage outside the inverter's limits.
2. Between sweeps, the command changes by at most one step a tick.
3. A sweep starts at every interval, and visits each grid voltage exactly once, counting its recheck.
4. A sweep's best voltage is always one at which that sweep measured its most power.
5. A string's curve obeys the diode equation, with shaded modules bypassed.
6. No tick harvests more than the power rating, or than its voltage times the current rating.
7. Before rounding, the harvest, the two kinds of clipping and the three losses add up exactly to
   the available energy, and none is negative. So a run never harvests more than was available.
8. The energy at any voltage doesn't depend on the inverter's limits or on the tracker's settings.
   Before rounding, the energy lost below the limits, lost above them and left within them adds up
   exactly to it, and none of them is negative.
9. The tracker is only said to sit on a local peak when there's a higher peak beyond a valley.
   Climbing or circling, it's judged at every tick by the hill where its own moves would end up
   circling in steady light, however many steps away that is, short steps and turns at a limit
   included. Peaks are judged on what the inverter takes, so a hill that reaches the power rating is
   never a local peak. A tracker that's stranded past open circuit, with no power at either end of
   its last step, isn't marked.
10. A report says that the tracker never sat on a local peak only if it tracked for at least one
    tick.
11. Each row of `size` agrees with the report for that `--max-power`, whatever other ratings are
    listed, with `--recheck` or without.
12. The same options always give the same output.

## Other rules
- Cells are at 25 °C, and have no reverse breakdown. Rows don't shade each other.
- A bypass diode has a fixed drop. A module with none is never bypassed.
- Each string has an ideal blocking diode, so a shaded string never draws current from the others.
  Power that's lost to mismatch between strings isn't counted against the tracker.
- Rows run from west to east, and string 1 is the southernmost.
- Clouds keep their shapes as they move, so with no wind the shadows stand still. The cloud cover is
  a share of all the ground, measured to the middle of the shadows' edges, and a short run may see
  more or less of it.
- Voltages are multiples of 0.1 V. The inverter reaches its command at once, and measures power
  exactly.
- The tracker takes a shorter step to land on a sweep's best voltage. It turns back at either limit,
  and otherwise goes down while it measures no power.
- A limit counts as a local peak if the power rises toward it. Level ground partway up a slope
  doesn't.
- A tracker's moves are foreseen as if both ends of its last step had been measured in this tick's
  light. The moves that repeat may run from one limit to the other, and the lowest voltage wins a
  tie for the best of them. A marked tracker may harvest more than its local peak on its way there.
- The duration and the sweep interval have to be whole numbers of ticks.
- The report lists only the stretches that last `--min-stretch`, which is 1 s by default. Its totals
  and `series` include the shorter ones.
- A stretch's global peak is the usable power, at the lowest voltage that gives it.
- A report's shares are of the first line of their table, and are left out if that's zero.
- `size` adds up both kinds of clipping before it rounds, so its last digit may differ from the sum
  of a report's two lines.
- The options' ranges are far wider than real equipment needs, and keep the arithmetic finite.
