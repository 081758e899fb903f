#!/bin/sh
# Runs the built program, $PROGRAM, on large fields and at the far ends of its options' ranges.
set -eu

expect_lines() {
  expected=$1
  shift
  "$PROGRAM" "$@" > out
  lines=$(wc -l < out)
  [ "$lines" -eq "$expected" ] || { echo "$*: expected $expected lines, but got $lines"; exit 1; }
}

# A field of 5 MW, and the longest string.
expect_lines 11 series --rows 1000 --duration 1s
expect_lines 2 series --rows 1 --modules 10000 --duration 100ms

# The most power that the options allow, which is 2e11 W.
expect_lines 3 series --rows 10000 --modules 20 --cells 1000 --bypass-diodes 1000 \
  --photocurrent 1000 --sunlight 2000 --series-resistance 0 --ideality 10 --cloud-cover 0 \
  --min-voltage 9990 --max-voltage 10000 --duration 200ms

# A report also looks at every voltage up to 10000 V, which these strings all reach.
expect_lines 22 report --rows 1 --modules 10000 --duration 100ms
expect_lines 22 report --rows 10000 --modules 20 --cells 1000 --bypass-diodes 1000 \
  --photocurrent 1000 --sunlight 2000 --series-resistance 0 --ideality 10 --cloud-cover 0 \
  --duration 100ms

# The widest limits, and the longest run in the strongest wind.
expect_lines 100002 curve --min-voltage 0 --max-voltage 10000
expect_lines 366 series --duration 8760h --tick 24h --sweep-interval 2400h \
  --wind-speed 200 --cloud-size 0.1

# The smallest and the largest ratings, on the field with the most power.
expect_lines 3 size 1 1000000000 --max-current 1000000 --rows 10000 --modules 20 --cells 1000 \
  --bypass-diodes 1000 --photocurrent 1000 --sunlight 2000 --series-resistance 0 --ideality 10 \
  --cloud-cover 0 --min-voltage 9990 --max-voltage 10000 --duration 200ms

# Ratings over the widest limits, where the look-ahead has the most steps to follow.
expect_lines 101 series --max-power 50000 --max-current 8 --rows 1 --modules 400 --cloud-cover 0 \
  --min-voltage 0 --max-voltage 10000 --grid-step 10000 --step 0.1 --duration 10s
expect_lines 10001 size $(seq 1 10000) --duration 10s

# A recheck after a fine grid in the shortest interval, and rechecks for many ratings at once.
expect_lines 2 size 100 --recheck --rows 1 --modules 1 --min-voltage 0 --max-voltage 100 \
  --grid-step 0.2 --step 0.1 --tick 1ms --sweep-interval 503ms --duration 2s
expect_lines 10001 size $(seq 1 10000) --recheck --sweep-interval 2800ms --duration 10s
