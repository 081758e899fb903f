#!/bin/sh
# Checks the rechecks in what the built program, $PROGRAM, prints for the default scenario.
set -eu

# After its 26 grid voltages, a sweep goes on to the voltage of the tick before it, unless that was
# one of them. A return follows just if the sweep's last voltage isn't its best.
"$PROGRAM" series --recheck | awk -F, '
  function broken(rule) { print "line " NR ": " rule ": " $0; failed = 1; exit 1 }
  NR == 1 { next }
  {
    phase = (NR - 2) % 600
    if (phase == 0) { before = last; size = (NR > 2 && (before - 250) % 20 != 0) ? 27 : 26 }
    if (($3 == "sweep") != (phase < size)) broken("a sweep is off its schedule")
    if ($3 == "sweep") {
      if ($4 != (phase < 26 ? 250 + 20 * phase : before)) broken("a sweep is at the wrong voltage")
      if (visits[NR - phase, $4]++) broken("a sweep visits a voltage twice")
      if (phase == 0 || $5 > most || (phase == 26 && $5 == most)) { most = $5; best = $4 }
      rechecks += (phase == 26)
    } else if ($4 - last > 4.01 || last - $4 > 4.01) broken("more than one step")
    if (phase == size && ($3 == "return") != (last != best)) broken("a return is wrong")
    last = $4; harvested += $5
  }
  END {
    if (failed) exit 1
    printf "%d rechecks, %.3f Wh\n", rechecks, harvested / 36000
  }
' > rechecked

# Those are the figures that README.md shows.
echo '6 rechecks, 1939.849 Wh' | diff rechecked -
