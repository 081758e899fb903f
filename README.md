# shadesim

Shows what drifting clouds do to a solar field, and whether the inverter's maximum power point
tracker gets stuck on a false peak.

The wind carries cloud shadows over the field, so each module has its own light. At every tick,
shadesim solves each string's current-voltage curve from the single-diode equation, with its bypass
diodes. Each row is one string, and the strings are in parallel on one tracker. At every interval
the tracker sweeps a grid of voltages, steps back to the best one, and then perturbs and observes.

## Running it

`stet build` writes the program to tmp/main.

    tmp/main report
    tmp/main report --rows 2 --modules 18 --bypass-diodes 2 --wind-speed 1 --cloud-cover 0.6
    tmp/main series --sweep-interval 20s --duration 2m > tmp/series.csv
    tmp/main curve --at 80s > tmp/curve.csv
    tmp/main --help

Every option has a default. `--help` lists the shared ones, and `report --help` or `curve --help`
adds that command's own. The defaults are ten minutes of a 21 kW field, which takes about two
seconds on four cores. The time grows with the rows and the ticks. A bad option exits with 2, and
output that can't be written exits with 1.

**`report`** prints a timeline of available and harvested power, each sweep, the stretches on a
local peak, where the energy went, and what the inverter's limits cost. Here are parts of the first
example:

    From s  Available W  Harvested W  # harvested, - lost
      60.0       5048.4       4232.9  ######-                         sweep
      75.0      12689.5      10909.9  ################--              local peak

    From s  For s  Local V  Local W  Global V  Global W  Lost Wh
      76.8    5.2    672.3   6435.4     427.6   12505.2    5.247

    Available               2038.265 Wh  100.00%
    Harvested               1925.891 Wh   94.49%
    Lost in sweeps            61.072 Wh    3.00%
    Lost on local peaks       42.339 Wh    2.08%
    Lost in other tracking     8.964 Wh    0.44%

    Cost of the limits, 250.0 to 750.0 V
    At any voltage          2038.475 Wh  100.00%
    Lost below the limits      0.210 Wh    0.01%
    Lost above the limits      0.000 Wh    0.00%
    Left within the limits  2038.265 Wh   99.99%

"Available" only counts what's within the limits, so read that last part when you choose a string
length. A tick's power at any voltage is the most that the field gives at one multiple of 0.1 V from
0 to 10000 V, the widest limits allowed. Nothing above 10000 V is counted. What that has over the
available power is lost below the limits if its voltage is under the lower limit, and otherwise
above them. Each figure is rounded by itself, so the last digits may not add up.

**`series`** prints every tick as CSV:

| Column | Meaning |
|-|-|
| `time_s` | When the tick began |
| `light_w_m2` | The mean irradiance on the modules |
| `move` | `sweep`, `return` to the sweep's best voltage, `up`, `down`, or `hold` if the limits are equal |
| `voltage_v`, `harvested_w` | The tracker's command, and the power there |
| `available_w`, `best_voltage_v` | The global peak within the inverter's limits |
| `local_peak_v` | The local peak that holds the tracker, or empty if none does |

The tracker is on a local peak when it isn't sweeping or returning, and, if the light stayed as it
is, it would settle on a hill whose top is more than 1% below the global peak. That top is the local
peak.

**`curve`** prints the field's power and each string's current at one moment, as CSV, for every
0.1 V within the inverter's limits.

## What could mislead you

- **More bypass diodes never help.** A module has one light, so its diodes conduct together, and any
  beyond the first only add to the drop. The default field has 2043 Wh available with one diode, and
  2032 Wh with six. Don't use shadesim to choose their number.
- **A shadow's edge isn't limited by the cloud's size.** Wide edges on small clouds run together,
  and dim far more ground than `--cloud-cover` says. With the default edge of 10 m, `--cloud-size 20
  --cloud-cover 0.05` leaves only 28% of the ground in full sun, and none in full shade.
- **Power is counted to 1 mW, so a field of a few milliamperes may stall the tracker.** Where a step
  changes the power by less than that, it may stop on a slope, which counts as lost in other
  tracking.
- **A small `--step` makes a sweep dear.** After a sweep the tracker returns one step a tick, where
  a real inverter may jump. Sweeps cost 3% of the energy by default, and 37% with `--step 0.2`.

## What's proved

For every tick of any run, whatever the light:
- The command is within the inverter's limits.
- Outside a sweep, the command is at most one step from the one before it.
- A sweep starts at every interval, and visits each grid voltage exactly once and no other voltage,
  unless the run ends first. No tick is skipped or repeated.
- The harvest is the power at the commanded voltage on that tick's curve, and it's what the tracker
  measures. What's available is that curve's highest power.
- A local peak is only marked while the tracker isn't sweeping or returning. It's more than 1% below
  what's available, and there's a valley between it and every higher point.
- In a report, the tick's power at any voltage is the most that its strings give at any multiple of
  0.1 V from 0 to 10000 V, and the lowest voltage wins a tie. So it doesn't depend on the limits or
  on the tracker's settings.

For the tracker, whatever power it measures:
- A sweep's best voltage is the one where it measured the most power, and the lowest wins a tie. The
  tracker then returns there, until it arrives or the next sweep starts.
- A move up or down is a whole step that way, unless a limit is nearer. After measuring no power,
  it makes no `up` move unless it's at the lower limit.
- When it isn't sweeping or returning, and circles a voltage from which a step either way loses
  power, it's marked just if the top of that hill is more than 1% below what's available.
- While it's still climbing, it's judged in the same way by the hill where its steps would stop
  gaining power, however many steps away that is.

For a run's totals:
- The harvested energy never exceeds the available energy.
- Each tick is counted once, and no loss is counted both in a sweep and on a local peak.
- Before rounding, the energy lost below the limits, lost above them and left within them adds up
  exactly to the energy at any voltage, and none is negative. What's left is the available energy.

For any options:
- The scenario that `report` and `series` run has the value of every option about the field, the
  weather, the tracker and the timing. Times that are in range are refused only if they aren't whole
  ticks, or if the interval isn't longer than a sweep.

The proofs start once the command line has been read, and stop before anything is printed. They take
each string's solved curve, its interpolation and the rounding to 1 mW as given, and don't show that
a run finishes without a panic. The compiler also checks that no command's work reads the clock,
random numbers or a file.

## What's only tested

- The physics. A string's current is compared with a slow, independent model, and agrees to 0.01% of
  its brightest module's photocurrent. Tests also measure the clouds' cover, edges, speed and
  bearing.
- That the tracker climbs peaks and escapes local ones, and that it settles where its marks foresaw.
  On generated curves in steady light, the marks are compared with where it really settles. For a
  tracker that's still climbing, that leaves out ties, and steps that a limit cuts short (NOTES.md).
- That a report's cost of the limits is the sum over its ticks, with each loss on its own side. It's
  compared with a look at every voltage, and its total with that under other limits and trackers.
- Reading the command line, and that the physics uses what the options say. With no option at its
  default, `curve` and `series` are compared with the model, in light from the program's own clouds.
- All that's printed, including the conversion to watt-hours. A report's cost of the limits is
  compared with worked examples, and each other part with the series of the same run. A script
  checks the limits, the steps, the sweeps and the energy on the built program's output, and that a
  second run prints the same series.

The options' ranges are checked at run time, and so is the solver's convergence.
