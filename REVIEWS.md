# Reviews

The owner has settled all four questions below. README.md has the answers, and clipping keeps the
warning that it had.

## 2027-01-07, of d64c433

**No bug was found.**

What was tried, all on the built program:
- 6000 random setups, half with extreme cells, most with `--recheck`, and many with ratings, ties,
  darkness, equal limits or the shortest interval. Every move matched an independent tracker. The
  report's sweeps and totals and the rows of `size` matched the series, and at sampled ticks so did
  the powers and the local peak worked out from `curve`. None panicked.
- 1500 random shaded strings, with no diodes, no drop, no light or extreme resistances. Their
  currents matched an independent solution of the diode equation.
- The cloud cover over long runs, for 7 covers, 5 bearings and 4 seeds, was within 0.04 of what was
  asked for. Across 300 seeds, so was the cover at time 0.
- Malformed and borderline options, a full disk, the 23 given cases, and the README's example runs.
- Large runs. 20000 ratings take 4 s, and a year in ticks of 10 minutes takes 19 s. One tick of
  10000 rows of 10000 modules was stopped after 100 s, but no real field is that large.

### For the owner to decide
1. **With some steps, `--recheck` does nothing, and the program doesn't say so.** This is the open
   question in NOTES.md, and it can cost more than the three sweeps in nine that are counted there.
   `series --recheck --step 10` prints exactly what `series --step 10` does, as the tracker is on a
   grid voltage before every sweep. So does `--step 20`. On seeds 1 to 12, the option gains 14 to
   34 Wh with the default step, and exactly nothing with `--step 10`. Someone who compares steps
   would conclude that a recheck is worthless at 10 V. The ticket gives every sweep but the first a
   recheck, while SPEC.md has a sweep visit each grid voltage exactly once. Which should give way?
2. **Clipping is taken to be possible within any limits.** README.md warns of this. `report
   --cloud-cover 0 --max-power 14000 --max-voltage 650` shows ordinary clipping, and no warning. But
   by `curve`, an inverter that clips by raising its voltage would need 700.6 V to get down to 14 kW.
   Should a report say when that voltage is over the upper limit?

The other gaps are already rules in NOTES.md, and behave as they say. The two that moved the most
energy:
- With `--cloud-size 20 --cloud-cover 0.05`, 2593 Wh is available, against 3056 Wh with
  `--cloud-edge 1`.
- With `--shade-light 0`, the tracker spends 27 s at no power while the field has some, outside any
  sweep or return. That loses 16 Wh, or 1% of what's available.

## 2027-01-07, a second review, of 4e73842

**No bug was found.**

This one looked where the first didn't. All of it was on the built program:
- 1500 random fields, with ticks from 1 ms to 1 h. Each report's timeline, bars, events, stretches
  and cost of the limits were rebuilt from `series`, and `dc_ac_ratio` from a clear sky. For 191
  stretches, both peaks were worked out from `curve`. All matched.
- 20000 short runs with options at the very ends of their ranges, and with values as small as
  5e-324. None panicked, hung, or printed a negative or non-finite number.
- Changes that shouldn't matter: scaling time, distance, light or current, a longer run, a bearing
  of 360 for 0, and one, two or four cores. None did. On 8 seeds, a higher rating in `size` never
  harvested less.
- The clouds' shape. Their spacing is within 2% of `--cloud-size`, and narrow edges are about 10%
  under `--cloud-edge`. The cover holds along the noise's own axes, and seeds are unrelated.
- Options before, after and among the command's arguments, repeated options, other ways to write
  numbers and times, a closed output, and the figures in README.md's warnings.
- Long runs of real sizes. Eight hours of the default field take 124 s, and ten minutes of 300
  strings of 28 modules take 209 s. The time is in proportion to the ticks and the rows, as
  README.md says, and neither run needs more than 21 MB.

### For the owner to decide
Both follow from the rule that the tracker returns one step a tick. README.md warns only that this
makes a small `--step` dear.

1. **A report can say "The tracker never sat on a local peak" when it never got to track.** NOTES.md
   lets the next sweep interrupt a return, and nothing is marked during either. With `report --tick
   1s`, the obvious way to speed up a long run, 8 of the 10 returns last until the next sweep, and
   only 48 of the 600 ticks are tracking. With `--tick 2s` or `--step 0.1`, none is. All three print
   that sentence and lose 0.000 Wh on local peaks, in weather where the default run loses 42 Wh.
   Someone could conclude that this tracker doesn't get stuck. The signs are a large loss in sweeps,
   and a `For s` that equals the interval. Should a report say when returns don't finish?
2. **A higher upper limit lowers the harvest, while the cost of the limits stays the same.** `report
   --max-voltage 1000` harvests 1677 Wh, against 1926 Wh at 750 V, with the same available energy.
   The field gives nothing from 756 V up, but each sweep goes on to 990 V and walks back, so sweeps
   lose 319 Wh in place of 61 Wh. With `--recheck` they still lose 209 Wh. Someone who compares
   inverters would find the 1000 V one 13% worse, mostly for a walk that a real one may skip. Should
   README.md warn of this too?
