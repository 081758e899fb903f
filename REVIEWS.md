# Reviews

## 2027-01-07, of d64c433

**No bug was found.**

What was tried, all on the built program:
- 6000 random setups, half with extreme cells, most with `--recheck`, and many with ratings, ties,
  darkness, equal limits or the shortest interval. Every move matched an independent tracker. The
  report's sweeps and totals and the rows of `size` matched the series, and at sampled ticks so did
  the powers and the local peak worked out from `curve`. None panicked.
- 1500 random shaded strings, with no diodes, no drop, no light or extreme resistances. Their
  currents matched an independent solution of the diode equation.
- The cloud cover over long runs, for 7 covers, 5 bearings and 4 seeds, was within 0.04 of what was
  asked for. Across 300 seeds, so was the cover at time 0.
- Malformed and borderline options, a full disk, the 23 given cases, and the README's example runs.
- Large runs. 20000 ratings take 4 s, and a year in ticks of 10 minutes takes 19 s. One tick of
  10000 rows of 10000 modules was stopped after 100 s, but no real field is that large.

### For the owner to decide
1. **With some steps, `--recheck` does nothing, and the program doesn't say so.** This is the open
   question in NOTES.md, and it can cost more than the three sweeps in nine that are counted there.
   `series --recheck --step 10` prints exactly what `series --step 10` does, as the tracker is on a
   grid voltage before every sweep. So does `--step 20`. On seeds 1 to 12, the option gains 14 to
   34 Wh with the default step, and exactly nothing with `--step 10`. Someone who compares steps
   would conclude that a recheck is worthless at 10 V. The ticket gives every sweep but the first a
   recheck, while SPEC.md has a sweep visit each grid voltage exactly once. Which should give way?
2. **Clipping is taken to be possible within any limits.** README.md warns of this. `report
   --cloud-cover 0 --max-power 14000 --max-voltage 650` shows ordinary clipping, and no warning. But
   by `curve`, an inverter that clips by raising its voltage would need 700.6 V to get down to 14 kW.
   Should a report say when that voltage is over the upper limit?

The other gaps are already rules in NOTES.md, and behave as they say. The two that moved the most
energy:
- With `--cloud-size 20 --cloud-cover 0.05`, 2593 Wh is available, against 3056 Wh with
  `--cloud-edge 1`.
- With `--shade-light 0`, the tracker spends 27 s at no power while the field has some, outside any
  sweep or return. That loses 16 Wh, or 1% of what's available.
