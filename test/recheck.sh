#!/bin/sh
# Checks the rechecks in what the built program, $PROGRAM, prints for the default field.
set -eu

# A sweep visits its 26 grid voltages upward, but each after the first ends at the voltage of the
# tick before it, which it saves for last if that's one of them. A return follows just if the
# sweep's last voltage isn't its best.
check_with_step() {
  "$PROGRAM" series --recheck --step "$1" | awk -F, -v step="$1" '
    function broken(rule) { print "line " NR ": " rule ": " $0; failed = 1; exit 1 }
    NR == 1 { next }
    {
      phase = (NR - 2) % 600
      rechecks = NR > 601
      if (phase == 0) {
        size = 0
        for (v = 250; v <= 750; v += 20) if (!rechecks || v != last) plan[size++] = v
        if (rechecks) { plan[size++] = last; saved += (size == 26) }
      }
      if (($3 == "sweep") != (phase < size)) broken("a sweep is off its schedule")
      if ($3 == "sweep") {
        if ($4 != plan[phase]) broken("a sweep is at the wrong voltage")
        if (visits[NR - phase, $4]++) broken("a sweep visits a voltage twice")
        wins_tie = rechecks && phase == size - 1
        if (phase == 0 || $5 > most || (wins_tie && $5 == most)) { most = $5; best = $4 }
      } else if ($4 - last > step + 0.01 || last - $4 > step + 0.01) broken("more than one step")
      if (phase == size && ($3 == "return") != (last != best)) broken("a return is wrong")
      last = $4; harvested += $5
    }
    END {
      if (failed) exit 1
      printf "%d saved, %.3f Wh\n", saved, harvested / 36000
    }
  '
}

# These are the figures that README.md shows.
check_with_step 4 > rechecked
check_with_step 10 >> rechecked
printf '2 saved, 1952.829 Wh\n9 saved, 1964.982 Wh\n' | diff rechecked -
