#!/bin/sh
# Checks the spec's rules on what the built program, $PROGRAM, prints for the default scenario.
set -eu

"$PROGRAM" series > series.csv
"$PROGRAM" series | cmp - series.csv
"$PROGRAM" report > report.txt

# The limits are 250 V and 750 V, the step is 4 V, and every 600 ticks a sweep visits 26 voltages
# that are 20 V apart. A tick is 0.1 s.
awk -F, '
  function broken(rule) { print "line " NR ": " rule ": " $0; failed = 1; exit 1 }
  NR == 1 { next }
  {
    phase = (NR - 2) % 600
    if ($4 < 250 || $4 > 750) broken("outside the limits")
    if (($3 == "sweep") != (phase < 26)) broken("a sweep is off its schedule")
    if ($3 == "sweep" && $4 != 250 + 20 * phase) broken("a sweep is off its grid")
    if ($3 != "sweep" && ($4 - last > 4.01 || last - $4 > 4.01)) broken("more than one step")
    if ($5 > $6) broken("more was harvested than was available")
    last = $4; harvested += $5; available += $6; stuck += ($8 != "")
  }
  END {
    if (failed) exit 1
    if (NR != 6001 || stuck == 0) broken("expected 6000 ticks, with some on a local peak")
    printf "Available %.3f\nHarvested %.3f\n", available / 36000, harvested / 36000 > "energy"
  }
' series.csv

# The report has the same energy as the series.
awk '/^(Available|Harvested) .* Wh/ { print $1, $2 }' report.txt | diff energy -

# The defaults give the figures that README.md shows.
printf 'Available 2038.265\nHarvested 1925.891\n' | diff energy -

# With ratings of 16 kW and 30 A, no tick harvests more than either allows.
"$PROGRAM" series --max-power 16000 --max-current 30 | awk -F, '
  function broken(rule) { print "line " NR ": " rule ": " $0; failed = 1; exit 1 }
  NR == 1 { next }
  {
    if ($5 > 16000 || $5 > $4 * 30 + 0.0001) broken("more was harvested than a rating allows")
    if ($5 > $9 || $9 > $6) broken("the usable power is out of order")
    harvested += $5; clipped += $6 - $9; ticks += ($9 < $6)
  }
  END {
    if (failed) exit 1
    printf "%.3f,%.3f,%.3f\n", harvested / 36000, clipped / 36000, ticks / 10
  }
' > rated

# That rating's row has the same energy as its series, among a thousand others.
"$PROGRAM" size $(seq 11000 10 21000) --max-current 30 | grep '^16000,' | cut -d, -f3,4,6 \
  | diff rated -
