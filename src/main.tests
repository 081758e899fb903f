// These tests run the real main on a simulated machine.
import server/scenarios { CommandResult, run_command, start_command }

fn with_tool(scene: fn()) { scenarios.run(main, autostart: false, scene) }

fn refusal(message: Str) -> CommandResult {
  CommandResult { exit_code: 2, stderr: "shadesim: {message} (see --help)\n" }
}

test "curve prints each string's current and the field's power" with scenarios {
  with_tool(() => {
    expect run_command("curve --rows 2 --cloud-cover 0 --min-voltage 600 --max-voltage 600.1")
      == CommandResult {
        stdout: """
          voltage_v,power_w,string_1_a,string_2_a
          600.0,10328.630,8.6072,8.6072
          600.1,10329.176,8.6062,8.6062

          """,
      }
  })
}

// A shadow's edge leaves the tracker on a local peak from 46 s until the sweep at 60 s.
const stuck_run = "--rows 1 --modules 4 --cloud-size 30 --cloud-edge 2 --wind-speed 0.2 --seed 2 "
  + "--min-voltage 20 --max-voltage 140 --step 3 --grid-step 10 "
  + "--tick 500ms --sweep-interval 30s --duration 80s"

const stuck_report: [u8] = embed "golden/stuck.txt"

test "report shows the tracker sitting on a local peak" with scenarios {
  with_tool(() => {
    expect run_command("report {stuck_run}") == CommandResult { stdout: stuck_report.utf8_lossy() }
  })
}

test "report counts the stretches that are too short to list" with scenarios {
  with_tool(() => {
    expect run_command("report {stuck_run} --min-stretch 15s").stdout
      .contains("differed most\nNot listed: 1 stretch shorter than 15s\n")
  })
}

test "report gives no percentages of nothing" with scenarios {
  with_tool(() => {
    text = run_command("report --sunlight 0 --duration 100ms").stdout
    expect text.contains("The tracker never sat on a local peak.")
    expect text.contains("Harvested               0.000 Wh\n")
  })
}

test "report leaves fractions out of its times if the tick has none" with scenarios {
  with_tool(() => {
    expect run_command("report --sunlight 0 --tick 1s --duration 2s").stdout
      .contains("Energy over 2 s\n")
  })
}

test "series names the local peak while the tracker is on it" with scenarios {
  with_tool(() => {
    rows = run_command("series {stuck_run}").stdout.lines()[1..].map(line => "{line}")
    stuck = rows.filter(row => not row.ends_with(","))
    expect stuck.size == 28 and stuck[0].starts_with("46.000,")
    expect stuck.any(row => row.ends_with(",91.3,138.0"))
  })
}

test "series prints a row for each tick" with scenarios {
  with_tool(() => {
    expect run_command(
      "series --rows 2 --cloud-cover 0 --min-voltage 600 --max-voltage 620 --duration 500ms"
    )
      == CommandResult {
        stdout: """
          time_s,light_w_m2,move,voltage_v,harvested_w,available_w,best_voltage_v,local_peak_v
          0.000,1000.0,sweep,600.0,10328.630,10372.025,614.8,
          0.100,1000.0,sweep,620.0,10361.742,10372.025,614.8,
          0.200,1000.0,down,616.0,10370.709,10372.025,614.8,
          0.300,1000.0,down,612.0,10371.355,10372.025,614.8,
          0.400,1000.0,down,608.0,10363.686,10372.025,614.8,

          """,
      }
  })
}

test "times that don't fit together are refused" with scenarios {
  with_tool(() => {
    expect run_command("series --tick 0s")
      == refusal("--tick: must be a whole number of milliseconds, from 1ms to 8760h")
    expect run_command("series --duration 250ms")
      == refusal("--duration isn't a multiple of --tick")
    expect run_command("series --sweep-interval 5050ms")
      == refusal("--sweep-interval isn't a multiple of --tick")
    expect run_command("series --sweep-interval 2600ms")
      == refusal("--sweep-interval has to be longer than a sweep, which takes 26 ticks")
  })
}

test "options that make no sense are refused" with scenarios {
  with_tool(() => {
    expect run_command("curve --rows 0") == refusal("--rows must be 1 to 10000")
    expect run_command("curve --cloud-cover 40") == refusal("--cloud-cover must be 0.0 to 1.0")
    expect run_command("curve --at 9000h") == refusal("--at: must be from 0s to 8760h")
    expect run_command("curve --min-voltage 800") == refusal("--min-voltage is above --max-voltage")
    expect run_command("curve --bypass-diodes 7")
      == refusal("--cells isn't a multiple of --bypass-diodes")
  })
}

test "a reader that goes away ends the tool with 141" with scenarios {
  with_tool(() => {
    process = start_command("curve --max-voltage 251")
    process.close_output()
    expect process.wait_for_exit(1m) == 141
  })
}
