#!/bin/sh
# Runs the built program, $PROGRAM, on large fields and at the far ends of its options' ranges.
set -eu

expect_lines() {
  expected=$1
  shift
  "$PROGRAM" "$@" > out
  lines=$(wc -l < out)
  [ "$lines" -eq "$expected" ] || { echo "$*: expected $expected lines, but got $lines"; exit 1; }
}

# A field of 5 MW, and the longest string.
expect_lines 11 series --rows 1000 --duration 1s
expect_lines 2 series --rows 1 --modules 10000 --duration 100ms

# The most power that the options allow, which is 2e11 W.
expect_lines 3 series --rows 10000 --modules 20 --cells 1000 --bypass-diodes 1000 \
  --photocurrent 1000 --sunlight 2000 --series-resistance 0 --ideality 10 --cloud-cover 0 \
  --min-voltage 9990 --max-voltage 10000 --duration 200ms

# A report also looks at every voltage up to 10000 V, which these strings all reach.
expect_lines 22 report --rows 1 --modules 10000 --duration 100ms
expect_lines 22 report --rows 10000 --modules 20 --cells 1000 --bypass-diodes 1000 \
  --photocurrent 1000 --sunlight 2000 --series-resistance 0 --ideality 10 --cloud-cover 0 \
  --duration 100ms

# The widest limits, and the longest run in the strongest wind.
expect_lines 100002 curve --min-voltage 0 --max-voltage 10000
expect_lines 366 series --duration 8760h --tick 24h --sweep-interval 2400h \
  --wind-speed 200 --cloud-size 0.1
