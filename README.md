# shadesim

Shows what drifting clouds do to a solar field, and whether the inverter's maximum power point
tracker gets stuck on a false peak.

The wind carries cloud shadows over the field, so each module has its own light. At every tick,
shadesim solves each string's current-voltage curve from the single-diode equation, with its bypass
diodes. Each row is one string, and the strings are in parallel on one tracker. At every interval
the tracker sweeps a grid of voltages, steps back to the best one, and then perturbs and observes.

## Running it

`stet build` writes the program to tmp/main.

    tmp/main report
    tmp/main report --rows 2 --modules 18 --bypass-diodes 2 --wind-speed 1 --cloud-cover 0.6
    tmp/main series --sweep-interval 20s --duration 2m > tmp/series.csv
    tmp/main curve --at 80s > tmp/curve.csv
    tmp/main --help

Every option has a default, and `--help` lists them with their units and ranges. The defaults are
ten minutes of a 21 kW field, which takes about two seconds on four cores. A bad option exits with
2, and output that can't be written exits with 1.

**`report`** prints a timeline of available and harvested power, each sweep, the stretches on a
local peak, and where the energy went. Here are parts of the first example:

    From s  Available W  Harvested W  # harvested, - lost
      60.0       5048.4       4232.9  ######-                         sweep
      75.0      12689.5      10909.9  ################--              local peak

    From s  For s  Local V  Local W  Global V  Global W  Lost Wh
      76.8    5.2    672.3   6435.4     427.6   12505.2    5.247

    Available               2038.265 Wh  100.00%
    Harvested               1925.891 Wh   94.49%
    Lost in sweeps            61.072 Wh    3.00%
    Lost on local peaks       41.967 Wh    2.06%
    Lost in other tracking     9.336 Wh    0.46%

**`series`** prints every tick as CSV:

| Column | Meaning |
|-|-|
| `time_s` | When the tick began |
| `light_w_m2` | The mean irradiance on the modules |
| `move` | `sweep`, `return` to the sweep's best voltage, `up`, `down`, or `hold` if the limits are equal |
| `voltage_v`, `harvested_w` | The tracker's command, and the power there |
| `available_w`, `best_voltage_v` | The global peak within the inverter's limits |
| `local_peak_v` | The local peak that holds the tracker, or empty if none does |

The tracker is on a local peak when it isn't sweeping or returning, and going uphill from its
voltage would end more than 1% below the global peak.

**`curve`** prints the field's power and each string's current at one moment, as CSV, for every
0.1 V within the inverter's limits.

## What's proved

For any settings of the tracker, and whatever power it measures:
- Its command is always within the inverter's limits.
- On every tick outside a sweep, the command changes by at most one step.
- A sweep starts at every interval, and visits each grid voltage exactly once and no other voltage.

For any power curve:
- A tick's harvest is the curve's power at the commanded voltage, and what's available is the
  curve's highest power. The harvested energy never exceeds the available energy.
- A local peak is only reported if there's nothing higher within a step of it, and it's more than 1%
  below some other point on the curve.

## What's only tested

- The physics. A string's current is compared with a slow, independent model, and agrees to 0.01% of
  its brightest module's photocurrent. Tests also measure the clouds' cover, edges and speed.
- That the tracker climbs peaks and escapes local ones, and that the ticks on a local peak are found.
- That the options reach the simulation, that the tracker moves once a tick, and all that's printed,
  including the conversion to watt-hours. A script checks the limits, the steps, the sweeps and the
  energy on the built program's output, and that a second run prints the same series.

The options' ranges are checked at run time, and so is the solver's convergence.
