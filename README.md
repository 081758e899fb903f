# shadesim

shadesim is for engineers who size solar inverters. It shows what drifting clouds do to a solar
field, and whether the inverter's maximum power point tracker gets stuck on a false peak. You
describe the field, the weather and the inverter, and it tells you how much energy was available,
how much was harvested, and where the rest went.

## A first run

Run `stet build`, which writes the program to tmp/main. This command then simulates ten seconds of a
21 kW field, with a coarse tracker to keep the report short:

    $ tmp/main report --seed 123 --duration 10s --tick 1s --grid-step 180 --step 10
    Mean power
    From s  Available W  Harvested W  # harvested, - lost
         0       5103.5       2225.3  ####------                      sweep
         1       5193.6       3786.1  ########--                      sweep
         2       5294.2       5230.7  ##########-                     sweep
         3       5401.0       5334.9  ###########
         4       5510.8       5440.5  ###########
         5       7578.5       5547.0  ###########----                 local peak
         6       9542.0       5656.7  ###########--------             local peak
         7      11259.0       5776.8  ############----------          local peak
         8      13161.9       6148.9  ############--------------      local peak
         9      15022.8       7526.7  ###############---------------  local peak

    Sweeps, each with its return to the best voltage
    From s  For s  Visited  Best V  Best W  Lost Wh
         0      3      3/3   610.0  5230.7    1.208

    Stretches on a local peak, with both peaks when their powers differed most
    From s  For s  Local V  Local W  Global V  Global W  Lost Wh
         5      5    678.0   6181.1     410.7   13161.9    7.197

    Energy over 10 s
    Available               23.074 Wh  100.00%
    Harvested               14.632 Wh   63.41%
    Lost in sweeps           1.208 Wh    5.24%
    Lost on local peaks      7.197 Wh   31.19%
    Lost in other tracking   0.038 Wh    0.16%

    Cost of the limits, 250.0 to 750.0 V
    At any voltage          23.212 Wh  100.00%
    Lost below the limits    0.138 Wh    0.59%
    Lost above the limits    0.000 Wh    0.00%
    Left within the limits  23.074 Wh   99.41%

The field starts mostly in shade, and the sweep finds the most power at 610 V. As the sun reaches
more of the modules, a much higher peak appears at a lower voltage. The tracker only feels the slope
where it is, so from 5 s it's on a local peak, and loses 31% of the run's available energy there.

The tracker's limits, steps and sweeps are proved, and so is the bookkeeping of the energy. The
physics and the printing are only tested. The last two sections give the details. Before you rely on
a figure, read [What could mislead you](#what-could-mislead-you).

## How it works

The wind carries cloud shadows over the field, so each module has its own light. Each row of modules
is one string, and the strings are in parallel on one tracker. Time passes in **ticks**. At every
tick, shadesim solves each string's current-voltage curve from the single-diode equation. Shaded
modules may be bypassed by their diodes, so the field's power can have several peaks.

At each tick, the tracker commands one voltage within the inverter's **limits**, `--min-voltage` and
`--max-voltage`, and measures the power there. That power is **harvested**. The **available** power
is the most that the field would give at one voltage within the limits. The tracker repeats three
stages:

1. It makes a **sweep** to look for the highest peak. A sweep starts at time 0 and then at every
   `--sweep-interval`, and visits one voltage of the **grid** each tick, going upward. The grid has
   the lower limit, and every `--grid-step` from there that's within the limits.
2. It makes a **return** from the sweep's last voltage to the one that gave the most power, by one
   `--step` each tick.
3. It **tracks** until the next sweep. It takes one step each tick, and goes on the same way if the
   power rose, or else turns back. This climbs the nearest hill, which may not be the highest.

The interval has to be longer than a sweep, but the next sweep may interrupt a return, and the end
of the run cuts either short.

The tracker is on a **local peak** when it isn't sweeping or returning, and, if the light stayed as
it is, its own moves would end up circling on a hill whose top is more than 1% below the global
peak. That top is the local peak. A tracker that's stranded past open circuit isn't marked until it
finds power.

## The commands

There are four commands, and these are some ways to run them:

    tmp/main report
    tmp/main report --rows 2 --modules 18 --bypass-diodes 2 --wind-speed 1 --cloud-cover 0.6
    tmp/main report --max-power 16000 --max-current 30
    tmp/main report --recheck
    tmp/main series --sweep-interval 20s --duration 2m > tmp/series.csv
    tmp/main curve --at 80s > tmp/curve.csv
    tmp/main size 14000 16000 18000 20000

Every option has a default. `--help` lists the shared ones, and `report --help` or `curve --help`
adds that command's own. The defaults are ten minutes of a 21 kW field, which takes about two
seconds on four cores, and harvests 1925.891 Wh of the 2038.265 Wh available. The time grows with
the rows and the ticks. A bad option exits with 2, and output that can't be written exits with 1.

### `report`

A report has the five parts that you saw above: a timeline of available and harvested power, each
sweep, the stretches on a local peak, where the energy went, and what the inverter's limits cost.

"Available" only counts what's within the limits, so read that last part when you choose a string
length. A tick's power at any voltage is the most that the field gives at one multiple of 0.1 V from
0 to 10000 V, the widest limits allowed. Nothing above 10000 V is counted. What that has over the
available power is lost below the limits if its voltage is under the lower limit, and otherwise
above them. Each figure is rounded by itself, so the last digits may not add up.

The tracker only tracks between the end of a return and the next sweep. If a sweep and its return
fill the whole interval, so that its `For s` equals the interval, two lines under the table of
sweeps say so. A sweep that the run's end cuts shorter than that doesn't count. `report --tick 1s`
prints:

    Sweeps that left no time to track: 8 of 10
    Try a longer --sweep-interval, a shorter --tick or a larger --step.

If no tick's move is `up`, `down` or `hold`, as with `--tick 2s`, then in place of "The tracker
never sat on a local peak" the report says:

    The tracker never got to track, so this run can't show a local peak.

### `series`

This prints every tick as a row of CSV, with these columns:

| Column | Meaning |
|-|-|
| `time_s` | When the tick began |
| `light_w_m2` | The mean irradiance on the modules |
| `move` | `sweep`, `return` to the sweep's best voltage, `up`, `down`, or `hold` if the limits are equal |
| `voltage_v`, `harvested_w` | The tracker's command, and the power there |
| `available_w`, `best_voltage_v` | The global peak within the inverter's limits |
| `local_peak_v` | The local peak that holds the tracker, or empty if none does |
| `usable_w` | Only with a rating: the most that the inverter would take within the limits |

### `curve`

This prints the field's power and each string's current at one moment, as CSV, for every 0.1 V
within the inverter's limits.

### `size`

This compares several power ratings, as [Choosing a size](#choosing-a-size) explains.

## Ending a sweep where it began

A sweep ends at the top of its grid, and the tracker then walks back, often to about where it was.
With `--recheck`, each sweep but the first ends with a recheck of the voltage that was commanded
just before the sweep, even during a return. If that measures at least as much as every other tick
of the sweep, it's the best voltage, and there's no return. Otherwise the return starts from there.

A sweep still visits each grid voltage exactly once:
- **If the tracker was on a grid voltage,** the sweep saves that one for last. It visits the others
  upward, and then the saved one, which is its recheck. There's no extra tick.
- **Otherwise** the recheck is one more tick after the grid.

On the default run, `--recheck` gains 27 Wh, or 1.4% of the harvest. Two of the nine later sweeps
save a grid voltage. With `--step 10` they all do, and the harvest goes from 1955.430 Wh to
1964.982 Wh.

| Default run | Without | With `--recheck` |
|-|-:|-:|
| Harvested | 1925.891 Wh | 1952.829 Wh |
| Lost in sweeps | 61.072 Wh | 31.047 Wh |
| Lost on local peaks | 42.339 Wh | 45.837 Wh |

A recheck's move in `series` is `sweep`, and its loss is lost in sweeps. In the report's table of
sweeps it counts in every column, but in `Visited` only if it's at a grid voltage. The sweep
interval has to be longer than the grid and one more tick, however short the run. The option applies
to every row of `size`, and `curve` ignores it.

## Choosing a size

`--max-power WATTS` and `--max-current AMPS` give the inverter its ratings. Each is absent by
default, and then limits nothing. At each voltage the inverter takes the least of the field's power,
the power rating, and that voltage times the current rating. That's what is harvested, what the
tracker measures, and what local and global peaks are judged on.

A tick's usable power is the most that the inverter would take at one voltage within the limits.
What the available power has over that is clipped: by power if the usable power equals the power
rating, and otherwise by current. With a rating, a report shows both kinds, marks the timeline's
lines that have a clipped tick, and counts the tracker's losses from the usable power. The available
power, `best_voltage_v`, the cost of the limits and `curve` ignore the ratings.

`size` compares power ratings in the same weather, and prints a row of CSV for each. A long list
takes about as long as one report. `--max-current` applies to every row, and `--max-power` is
refused.

    $ tmp/main size 14000 16000 18000 20000
    max_power_w,dc_ac_ratio,harvested_wh,clipped_wh,clipped_percent,clipped_s
    14000,1.48,1568.966,383.881,18.83,254.900
    16000,1.30,1695.461,248.257,12.18,232.500
    18000,1.15,1804.027,132.280,6.49,191.800
    20000,1.04,1896.548,33.035,1.62,166.700

| Column | Meaning |
|-|-|
| `max_power_w` | The power rating |
| `dc_ac_ratio` | The field's power at any voltage with 1000 W/m2 on every module, over the rating |
| `harvested_wh` | The harvest, as in the report for that `--max-power` |
| `clipped_wh` | Both kinds of clipping |
| `clipped_percent` | Their share of the available energy, or empty if that's zero |
| `clipped_s` | The total length of the clipped ticks |

To choose among sizes:

1. Describe your field, your weather, and the inverter's limits and current rating.
2. List the sizes that you could buy, and take the smallest whose clipping you can accept. Above, 18
   kW is the smallest that clips under 10%, and 2 kW more would harvest another 5%.
3. Run `report` with that `--max-power`. If much is clipped by current, a higher power rating won't
   win that back.
4. Try other values of `--seed`, `--sunlight` and `--cloud-cover`. The sun doesn't move, so a run
   isn't a day or a year.

## What could mislead you

- **The ratings are on the DC side, with no conversion loss.** `dc_ac_ratio` divides by that rating
  too. A data sheet's AC rating is a little lower than the DC power that reaches it.
- **A real inverter clips by raising its voltage, while `voltage_v` is only the command.** Here the
  power is cut at the commanded voltage, so a clipped tick doesn't show the voltage that the field
  would really be at, or whether that's within the limits.
- **More bypass diodes never help.** A module has one light, so its diodes conduct together, and any
  beyond the first only add to the drop. The default field has 2043 Wh available with one diode, and
  2032 Wh with six. Don't use shadesim to choose their number.
- **A shadow's edge isn't limited by the cloud's size.** Wide edges on small clouds run together,
  and dim far more ground than `--cloud-cover` says. With the default edge of 10 m, `--cloud-size 20
  --cloud-cover 0.05` leaves only 28% of the ground in full sun, and none in full shade.
- **Power is counted to 1 mW, so a field of a few milliamperes may stall the tracker.** Where a step
  changes the power by less than that, it may stop on a slope, which counts as lost in other
  tracking.
- **A small `--step` makes a sweep dear.** After a sweep the tracker returns one step a tick, where
  a real inverter may jump. Sweeps cost 3% of the energy by default, and 37% with `--step 0.2`.
- **An upper limit far past open circuit lowers the harvest.** Each sweep goes on to the top of its
  grid, where there's no power, and walks back. `report --max-voltage 1000` harvests 1677 Wh,
  against 1926 Wh at 750 V, from the same available energy. When you compare inverters, set
  `--max-voltage` no higher than the field's open-circuit voltage. That's where the power falls to
  zero in `curve --cloud-cover 0 --max-voltage 10000`, and it's 756 V for the default field.

## What's proved

The proofs start once the command line has been read, and stop before anything is printed. They take
each string's solved curve, its interpolation and the rounding to 1 mW as given, and don't show that
a run finishes without a panic.

These hold for every tick of any run, whatever the light. The names are those in the claims of
`Run.next_sample`, in src/simulation.stet.
- No tick is skipped or repeated (`comes_in_order`).
- The command is within the inverter's limits (`stays_within_limits`).
- Outside a sweep, the command is at most one step from the one before it (`moves_at_most_a_step`).
- A sweep starts at every interval, and visits each grid voltage exactly once, unless the run ends
  first (`is_on_schedule`, with the lemmas in src/schedule.stet).
- With `--recheck`, each sweep but the first ends at the voltage commanded just before the sweep,
  after visiting the grid's other voltages upward. No sweep has any other tick (`is_on_schedule`
  and `rechecks_where_it_was`).
- The harvest is the field's power at the commanded voltage, cut down to the power rating and to
  that voltage times the current rating (`has_its_curves_powers` and `allows`). It's also what the
  tracker measures (`measures_the_harvest`).
- The available power is the field's highest within the limits, and the usable power is the most
  that the inverter would take there. The difference is clipped: by power if the usable power equals
  the power rating, and otherwise by current (`has_its_curves_powers`).
- In a report, the power at any voltage is the most that the field gives at any multiple of 0.1 V
  from 0 to 10000 V, and the lowest voltage wins a tie. So it doesn't depend on the limits or on the
  tracker's settings (`is_right_at_any_voltage`).
- The available, harvested and clipped power are those of a plain account of the run, which the
  totals below are proved to match (`account.adds`).

These hold for a sweep, whatever power it measures:
- A sweep's best voltage is one where it measured its most power. A recheck wins a tie, and
  otherwise the lowest voltage does.
- The tracker then steps back to that voltage, until it's there or the next sweep starts.

These hold for local peaks, which are judged on what the inverter takes:
- A marked peak is more than 1% below the usable power, and a valley parts it from every higher
  point. Nothing is marked during a sweep or a return, or if both ends of the tracker's last step
  have no power.
- Otherwise the tracker's moves are foreseen in steady light until they repeat, however long that
  takes. It's marked if the best of the repeating voltages has some power, and the top of that hill
  is more than 1% below the usable power. If not, it isn't marked.
- A tracker that's already circling one voltage is judged by that voltage's hill, whichever way it
  has just stepped.

These hold for the rule that chooses a move up or down, taken by itself:
- It takes a whole step, unless a limit is nearer.
- With no power, it goes up only from the lower limit.
- In steady light, it chooses the moves that are foreseen above, short steps and turns at a limit
  included.

These hold for a run's totals, before rounding:
- The harvested energy never exceeds the available energy.
- The harvest, the two kinds of clipping and the three losses add up exactly to the available
  energy, and none is negative. Each tick is counted once.
- Each row of `size` has the available, harvested and clipped energy of the report for that
  `--max-power`, whatever other ratings are listed, with `--recheck` or without. Its clipped ticks
  are those with less usable than available power.
- The energy lost below the limits, lost above them and left within them adds up exactly to the
  energy at any voltage, and none is negative. What's left is the available energy.

A report says that the tracker never sat on a local peak just if it found no stretch on one, and at
least one tick's move was `up`, `down` or `hold`.

These hold for the options:
- `report`, `series` and `size` pass every option about the field, the weather, the ratings, the
  tracker and the timing to the simulation unchanged.
- Times that are in range are refused only if they aren't whole ticks, or if the sweep interval
  isn't longer than the grid, plus a tick with `--recheck`.

The compiler also checks that no command's work reads the clock, random numbers or a file.

## What's only tested

- **The physics.** A string's current is compared with a slow, independent model, and agrees to
  0.01% of its brightest module's photocurrent. Tests also measure the clouds' cover, edges, speed
  and bearing.
- **The running tracker.** Tests check that it gives the rule for a move up or down its latest
  power, and then obeys it. They also check that it climbs peaks and escapes local ones, and that it
  settles where its marks foresaw. On generated curves in steady light, every tick's mark is
  compared with where it really settles.
- **Finding the stretches on a local peak.** They're compared with the ticks of the same run.
- **Which heading a loss is under.** Tests check whether it's put down to a sweep or to a local
  peak, and that a recheck's is lost in sweeps. They also check that a recheck counts in the table
  of sweeps, but in `Visited` only if it's at a grid voltage.
- **The warnings about tracking.** The count of sweeps that left no time to track, and the line for
  a tracker that never got to, are compared with the ticks of generated runs.
- **That a report's cost of the limits is the sum over its ticks,** with each loss on its own side.
  It's compared with a look at every voltage, and its total with that under other limits and
  trackers.
- **The field's power in `dc_ac_ratio`.** It's compared with a look at every voltage.
- **Reading the command line,** and that the physics uses what the options say. With no option at
  its default, `curve` and `series` are compared with the model, in light from the program's own
  clouds.
- **All that's printed,** including the conversion to watt-hours. A report's cost of the limits is
  compared with worked examples, and each other part with the series of the same run. Rows of
  `size` are compared with their reports and series. A script checks the limits, the steps, the
  sweeps, the ratings and the energy on the built program's output, and that a second run prints the
  same series. Another checks its rechecks.

The options' ranges are checked at run time, and so is the solver's convergence.
