import server/scenarios { CommandResult, run_command }
import /src/main { with_tool }

fn refusal(message: Str) -> CommandResult {
  CommandResult { exit_code: 2, stderr: "shadesim: {message} (see --help)\n" }
}

test "options that make no sense are refused" with scenarios {
  with_tool(() => {
    expect run_command("curve --rows 0") == refusal("--rows must be 1 to 10000")
    expect run_command("curve --cloud-cover 40") == refusal("--cloud-cover must be 0.0 to 1.0")
    expect run_command("curve --at 9000h") == refusal("--at: must be from 0s to 8760h")
    expect run_command("curve --min-voltage 800") == refusal("--min-voltage is above --max-voltage")
    expect run_command("curve --bypass-diodes 7")
      == refusal("--cells isn't a multiple of --bypass-diodes")
  })
}

test "ratings that are out of range or too fine are refused" with scenarios {
  with_tool(() => {
    expect run_command("series --max-power {each("0", "1000000001")}")
      == refusal("--max-power must be 1 to 1000000000")
    expect run_command("series --max-power 1.5") == refusal("--max-power has to be an integer")
    expect run_command("series --max-current {each("0", "1000000.1")}")
      == refusal("--max-current must be 0.1 to 1000000")
    expect run_command("series --max-current 0.15")
      == refusal("--max-current has to be a number with at most 1 decimal places")
  })
}

test "times that don't fit together are refused" with scenarios {
  with_tool(() => {
    expect run_command("series --tick 0s")
      == refusal("--tick: must be a whole number of milliseconds, from 1ms to 8760h")
    expect run_command("series --tick 1500us")
      == refusal("--tick: must be a whole number of milliseconds, from 1ms to 8760h")
    expect run_command("series --duration 250ms")
      == refusal("--duration isn't a multiple of --tick")
    expect run_command("series --sweep-interval 5050ms")
      == refusal("--sweep-interval isn't a multiple of --tick")
    expect run_command("series --sweep-interval 2600ms")
      == refusal("--sweep-interval has to be longer than a sweep, which takes 26 ticks")
  })
}

test "the interval has to be longer than the grid and the recheck, however short the run"
    with scenarios {
  with_tool(() => {
    command = "{each("report", "series", "size 5000")} --tick 1s --duration 5s"
    expect run_command("{command} --recheck --sweep-interval 27s")
      == refusal("--sweep-interval has to be longer than a sweep, which takes 27 ticks")
    expect run_command("{command} --recheck --sweep-interval 28s").exit_code == 0
    expect run_command("{command} --sweep-interval 27s").exit_code == 0
  })
}

test "size refuses no rating, a bad one or --max-power, and prints no CSV" with scenarios {
  with_tool(() => {
    expect run_command("size") == refusal("too few arguments for WATTS...: expected at least 1")
    expect run_command("size 5000 {each("0", "-4", "1000000001")}")
      == refusal("WATTS must be 1 to 1000000000")
    expect run_command("size 5000 1.5") == refusal("WATTS has to be an integer")
    expect run_command(each("size 15000 --max-power 18000", "--max-power 18000 size 15000"))
      == refusal("size takes its ratings as WATTS, and not as --max-power")
    expect run_command("size 5000 --duration 250ms")
      == refusal("--duration isn't a multiple of --tick")
  })
}
