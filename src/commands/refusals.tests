import server/scenarios { CommandResult }
import /src/main { shadesim }

// It exits with 2, prints nothing, and says why.
fn expect_refusal(command: Str, message: Str) {
  expect shadesim(command)
    == CommandResult { exit_code: 2, stderr: "shadesim: {message} (see --help)\n" }
}

test "a value that's out of range or too fine is refused" with scenarios {
  whole_milliseconds = "must be a whole number of milliseconds, from 1ms to 8760h"
  expect_refusal("curve --rows 0", "--rows must be 1 to 10000")
  expect_refusal("curve --cloud-cover 40", "--cloud-cover must be 0.0 to 1.0")
  expect_refusal("curve --at 9000h", "--at: must be from 0s to 8760h")
  expect_refusal("series --tick 0s", "--tick: {whole_milliseconds}")
  expect_refusal("series --tick 1500us", "--tick: {whole_milliseconds}")
  expect_refusal("series --max-power 0", "--max-power must be 1 to 1000000000")
  expect_refusal("series --max-power 1000000001", "--max-power must be 1 to 1000000000")
  expect_refusal("series --max-power 1.5", "--max-power has to be an integer")
  expect_refusal("series --max-current 0", "--max-current must be 0.1 to 1000000")
  expect_refusal("series --max-current 1000000.1", "--max-current must be 0.1 to 1000000")
  expect_refusal(
    "series --max-current 0.15",
    "--max-current has to be a number with at most 1 decimal places",
  )
  expect_refusal("size", "too few arguments for WATTS...: expected at least 1")
  expect_refusal("size 5000 0", "WATTS must be 1 to 1000000000")
  expect_refusal("size 5000 -4", "WATTS must be 1 to 1000000000")
  expect_refusal("size 5000 1000000001", "WATTS must be 1 to 1000000000")
  expect_refusal("size 5000 1.5", "WATTS has to be an integer")
}

test "options that don't fit together are refused" with scenarios {
  not_both = "size takes its ratings as WATTS, and not as --max-power"
  expect_refusal("curve --min-voltage 800", "--min-voltage is above --max-voltage")
  expect_refusal("curve --bypass-diodes 7", "--cells isn't a multiple of --bypass-diodes")
  expect_refusal("size 15000 --max-power 18000", not_both)
  expect_refusal("--max-power 18000 size 15000", not_both)
  expect_refusal("series --duration 250ms", "--duration isn't a multiple of --tick")
  expect_refusal("size 5000 --duration 250ms", "--duration isn't a multiple of --tick")
  expect_refusal("series --sweep-interval 5050ms", "--sweep-interval isn't a multiple of --tick")
  expect_refusal(
    "series --sweep-interval 2600ms",
    "--sweep-interval has to be longer than a sweep, which takes 26 ticks",
  )
}

test "the interval has to be longer than the grid and the recheck, however short the run"
    with scenarios {
  command = "{each("report", "series", "size 5000")} --tick 1s --duration 5s"
  expect_refusal(
    "{command} --recheck --sweep-interval 27s",
    "--sweep-interval has to be longer than a sweep, which takes 27 ticks",
  )
  expect shadesim("{command} --recheck --sweep-interval 28s").exit_code == 0
  expect shadesim("{command} --sweep-interval 27s").exit_code == 0
}
