#!/bin/sh
# Tests the output and exit codes of the built program, $PROGRAM. It runs in an empty folder.
set -eu

"$PROGRAM" --help | grep -q -- --cloud-cover

# A header, and a row for each tenth of a volt from 250 V to 750 V.
"$PROGRAM" curve > curve.csv
test "$(wc -l < curve.csv)" -eq 5002

code=0
"$PROGRAM" curve --rows 0 2> error || code=$?
test "$code" -eq 2
grep -q -- --rows error

# Output that's lost is an error. Not every system has this device.
if [ -w /dev/full ]; then
  code=0
  "$PROGRAM" curve > /dev/full 2> error || code=$?
  test "$code" -eq 1
  grep -q 'the output is incomplete' error
fi
