// These tests run the real main on a simulated machine.
import server/scenarios { CommandResult, run_command, start_command }
import ./cell { Cell }
import ./model
import ./sky { Weather }
import ./strings { Module }

fn with_tool(scene: fn()) { scenarios.run(main, autostart: false, scene) }

fn refusal(message: Str) -> CommandResult {
  CommandResult { exit_code: 2, stderr: "shadesim: {message} (see --help)\n" }
}

test "curve prints each string's current and the field's power" with scenarios {
  with_tool(() => {
    expect run_command("curve --rows 2 --cloud-cover 0 --min-voltage 600 --max-voltage 600.1")
      == CommandResult {
        stdout: """
          voltage_v,power_w,string_1_a,string_2_a
          600.0,10328.630,8.6072,8.6072
          600.1,10329.176,8.6062,8.6062

          """,
      }
  })
}

const golden = embed "golden/"

fn golden_text(name: Str) -> Text {
  file = golden.first_where(file => file.0 == name) else panic("{name} is in golden/")
  file.1.utf8_lossy()
}

// A shadow's edge leaves the tracker on a local peak from 46 s until the sweep at 60 s.
const stuck_run = "--rows 1 --modules 4 --cloud-size 30 --cloud-edge 2 --wind-speed 0.2 --seed 2 "
  + "--min-voltage 20 --max-voltage 140 --step 3 --grid-step 10 "
  + "--tick 500ms --sweep-interval 30s --duration 80s"

test "report shows the tracker sitting on a local peak" with scenarios {
  with_tool(() => {
    expect run_command("report {stuck_run}") == CommandResult { stdout: golden_text("stuck.txt") }
  })
}

test "report ends with the cost of the limits" with scenarios {
  with_tool(() => {
    (name, options) = each(
      ("long_strings.txt", "--modules 30 --cloud-cover 0 --tick 1s --grid-step 250 --duration 6s"),
      ("short_strings.txt", "--modules 6 --cloud-cover 0 --tick 1s --grid-step 250 --duration 6s"),
      ("clear_sky.txt", "--cloud-cover 0 --tick 1s --grid-step 180 --duration 6s"),
      (
        "narrow_limits.txt",
        "--min-voltage 580 --max-voltage 620 --tick 10s --sweep-interval 120s --duration 120s",
      ),
      (
        "equal_limits.txt",
        "--cloud-cover 0 --min-voltage 650 --max-voltage 650 --tick 1s --duration 3s",
      ),
      ("dark.txt", "--sunlight 0 --tick 1s --grid-step 250 --duration 6s"),
      (
        "past_ceiling.txt",
        "--rows 1 --modules 400 --cloud-cover 0 --tick 1s --grid-step 250 --duration 2s",
      ),
    )
    expect run_command("report {options}") == CommandResult { stdout: golden_text(name) }
  })
}

// In the second run, two returns land on their interval's last tick, and the third is cut short.
test "report says which sweeps left no time to track, and if the tracker never got to"
    with scenarios {
  with_tool(() => {
    (name, options) = each(
      ("never_tracked.txt", "--tick 2s --duration 120s"),
      (
        "no_tick_to_spare.txt",
        "--cloud-cover 0 --min-voltage 500 --max-voltage 700 --grid-step 100 --step 40 "
          + "--tick 1s --sweep-interval 6s --duration 17s",
      ),
      (
        "one_long_return.txt",
        "--seed 5 --grid-step 100 --step 20 --tick 2s --sweep-interval 30s --duration 120s",
      ),
    )
    expect run_command("report --sunlight 950 {options}")
      == CommandResult { stdout: golden_text(name) }
  })
}

test "report lists a stretch that lasts just --min-stretch, and counts the shorter ones"
    with scenarios {
  with_tool(() => {
    expect run_command(
      "report --min-stretch 6s --sunlight 950 --seed 2 --rows 2 --min-voltage 300 "
        + "--max-voltage 700 --grid-step 100 --step 25 --tick 2s --sweep-interval 80s "
        + "--duration 160s"
    ) == CommandResult { stdout: golden_text("min_stretch.txt") }
  })
}

test "report counts the stretches that are too short to list" with scenarios {
  with_tool(() => {
    expect run_command("report {stuck_run} --min-stretch 15s").stdout
      .contains("differed most\nNot listed: 1 stretch shorter than 15s\n")
  })
}

test "report gives no percentages of nothing" with scenarios {
  with_tool(() => {
    text = run_command("report --sunlight 0 --duration 100ms").stdout
    expect text.contains("The tracker never got to track, so this run can't show a local peak.")
    expect text.contains("Harvested               0.000 Wh\n")
  })
}

test "report leaves fractions out of its times if the tick has none" with scenarios {
  with_tool(() => {
    expect run_command("report --sunlight 0 --tick 1s --duration 2s").stdout
      .contains("Energy over 2 s\n")
  })
}

test "series names the local peak while the tracker is on it" with scenarios {
  with_tool(() => {
    rows = run_command("series {stuck_run}").stdout.lines()[1..].map(line => "{line}")
    stuck = rows.filter(row => not row.ends_with(","))
    expect stuck.size == 28 and stuck[0].starts_with("46.000,")
    expect stuck.any(row => row.ends_with(",91.3,138.0"))
  })
}

// The bump is at 215.3 V, and the tracker goes on to the global peak at 252.8 V.
test "series marks no tick of a climb that steps over a bump" with scenarios {
  with_tool(() => {
    expect run_command(
      "series --rows 1 --modules 8 --wind-speed 0 --cloud-size 30 --cloud-edge 5 --seed 33 "
        + "--min-voltage 100 --max-voltage 300 --grid-step 250 --step 10 --duration 2s"
    ) == CommandResult { stdout: golden_text("over_a_bump.csv") }
  })
}

// The limit at 164 V is a local peak, but the whole step back from it is on the global peak's hill.
test "series marks no tick of a climb that a limit cuts short" with scenarios {
  with_tool(() => {
    expect run_command(
      "series --rows 1 --modules 8 --wind-speed 0 --cloud-size 30 --cloud-edge 5 "
        + "--min-voltage 63 --max-voltage 164 --grid-step 100 --step 10 --duration 800ms"
    ) == CommandResult { stdout: golden_text("short_step.csv") }
  })
}

// At a few milliamperes, a step of 0.1 V often leaves the rounded power as it was.
test "a small module under a clear sky has no local peak" with scenarios {
  with_tool(() => {
    report = run_command(
      "report --cloud-cover 0 --rows 1 --modules 1 --cells 12 --photocurrent 0.005 "
        + "--shunt-resistance 20000 --min-voltage 0 --max-voltage 8 --step 0.1 --grid-step 3 "
        + "--duration 10s"
    )
    expect report.stdout.contains("The tracker never sat on a local peak.")
  })
}

// From 32 s to 42 s, a full shadow leaves the tracker past open circuit.
test "series marks no tick of a stranded tracker, which comes down" with scenarios {
  with_tool(() => {
    expect run_command(
      "series --seed 5 --rows 1 --shade-light 0 --wind-speed 5 --min-voltage 300 --max-voltage 700 "
        + "--grid-step 300 --step 50 --tick 2s --sweep-interval 100s --duration 48s"
    ) == CommandResult { stdout: golden_text("stranded.csv") }
  })
}

test "series prints a row for each tick" with scenarios {
  with_tool(() => {
    expect run_command(
      "series --rows 2 --cloud-cover 0 --min-voltage 600 --max-voltage 620 --duration 500ms"
    )
      == CommandResult {
        stdout: """
          time_s,light_w_m2,move,voltage_v,harvested_w,available_w,best_voltage_v,local_peak_v
          0.000,1000.0,sweep,600.0,10328.630,10372.025,614.8,
          0.100,1000.0,sweep,620.0,10361.742,10372.025,614.8,
          0.200,1000.0,down,616.0,10370.709,10372.025,614.8,
          0.300,1000.0,down,612.0,10371.355,10372.025,614.8,
          0.400,1000.0,down,608.0,10363.686,10372.025,614.8,

          """,
      }
  })
}

// No option has its default here. Shadows' edges cross the field, so each string has its own curve.
const unusual_run = "--rows 3 --modules 4 --row-pitch 4 --module-pitch 2.2 "
  + "--cells 36 --bypass-diodes 2 --diode-drop 0.8 --photocurrent 6 --saturation-current 5e-8 "
  + "--ideality 1.3 --series-resistance 0.008 --shunt-resistance 3 "
  + "--sunlight 900 --shade-light 0.15 --cloud-cover 0.55 --cloud-size 25 --cloud-edge 4 "
  + "--wind-speed 0.7 --wind-from 200 --seed 4 --min-voltage 12 --max-voltage 85 "
  + "--step 2.5 --grid-step 9 --sweep-interval 10s --tick 250ms --duration 25s"

const unusual_module = Module {
  cell: Cell {
    photocurrent: 6.0,
    saturation_current: 5e-8,
    ideality: 1.3,
    series_resistance: 0.008,
    shunt_resistance: 3.0,
  },
  cells: 36,
  bypass_diodes: 2,
  diode_drop: 0.8,
}

const unusual_weather = Weather {
  sunlight: 900.0,
  shade_light: 0.15,
  cloud_cover: 0.55,
  cloud_size: 25.0,
  cloud_edge: 4.0,
  wind_speed: 0.7,
  wind_from: 200.0,
  seed: 4,
}

// The light on that run's modules, by rows from the south.
fn unusual_lights(sky: Sky, time: Duration) -> List<List<F64>> {
  [0.0, 4.0, 8.0].map(north => [0.0, 2.2, 4.4, 6.6].map(east => sky.light_at(east, north, time)))
}

fn unusual_currents(lights: [List<F64>], volts: F64) -> List<F64> {
  lights.map(row => model.string_current(unusual_module, row, volts))
}

// How far a string's current may be from the model's: 0.01% of the photocurrent in full sun.
const amp_tolerance = 1e-4 * 6.0 * 0.9

fn number(cell: Str) -> F64 { cell.to_float() else panic("{cell} isn't a number") }

// The cells of each row below the header.
fn csv_rows(text: Str) -> List<List<Text>> {
  text.lines()[1..].map(line => line.split(',').map(cell => "{cell}"))
}

test "curve prints the model's current for each string, at the chosen time" with scenarios {
  with_tool(() => {
    (option, time) = each(("", 0s), ("--at 7500ms", 7500ms))
    lights = unusual_lights(Sky(unusual_weather), time)
    rows = csv_rows(run_command("curve {unusual_run} {option}").stdout)
    expect rows.size == 731
    for at in 0..rows.size by 73 {
      row = rows[at].map(cell => number(cell))
      volts = 12.0 + F64(at) / 10.0
      currents = unusual_currents(lights, volts)
      expect row.size == 5 and row[0].is_near(volts, 1e-9)
      expect row[1].is_near(volts * currents.sum(), volts * 3.0 * amp_tolerance)
      for string, current in currents { expect row[2 + string].is_near(current, amp_tolerance) }
    }
  })
}

test "series prints the mean light on all the modules, and the model's powers" with scenarios {
  with_tool(() => {
    sky = Sky(unusual_weather)
    rows = csv_rows(run_command("series {unusual_run}").stdout)
    expect rows.size == 100
    for tick, row in rows {
      lights = unusual_lights(sky, 250ms * tick)
      expect number(row[0]) == 0.25 * F64(tick)
      expect number(row[1]).is_near(lights.sum(string => string.sum()) / 12.0, 0.05)

      // The model is slow.
      if tick % 11 != 0 { continue }
      for (volts, watts) in [(number(row[3]), number(row[4])), (number(row[6]), number(row[5]))] {
        expected = volts * unusual_currents(lights, volts).sum()
        expect watts.is_near(expected, volts * 3.0 * amp_tolerance)
      }
    }
  })
}

test "each local peak that series names is a peak of the model, with more elsewhere"
    with scenarios {
  with_tool(() => {
    sky = Sky(unusual_weather)
    rows = csv_rows(run_command("series {unusual_run}").stdout)
    expect rows.count(row => row[7] != "") > 10
    for tick, row in rows {
      if row[7] == "" { continue }
      lights = unusual_lights(sky, 250ms * tick)
      peak = number(row[7])
      watts = [peak, peak - 0.5, peak + 0.5, number(row[6])].map(
        volts => volts * unusual_currents(lights, volts).sum()
      )
      expect watts[0] > max(watts[1], watts[2]) and watts[0] < 0.99 * watts[3]
    }
  })
}

// A row of `series`.
data Tick { time: Text, move: Text, volts: Text, harvested: F64, available: F64, peak: Text }

fn unusual_ticks() -> List<Tick> {
  csv_rows(run_command("series {unusual_run}").stdout).map(row => Tick {
    time: number(row[0]).to_fixed(2),
    move: row[2],
    volts: row[3],
    harvested: number(row[4]),
    available: number(row[5]),
    peak: row[7],
  })
}

fn length_text(ticks: [Tick]) -> Text { (0.25 * F64(ticks.size)).to_fixed(2) }

fn watt_hours_text(watts: F64) -> Text { (watts * 0.25 / 3600.0).to_fixed(3) }

fn lost_text(ticks: [Tick]) -> Text {
  watt_hours_text(ticks.sum(tick => tick.available - tick.harvested))
}

// The words on each line of one of a report's five parts, after its title.
fn report_part(report: Str, part: Size) -> List<List<Text>> {
  report.split_text("\n\n")
    .list()[part]
    .lines()[1..]
    .map(line => line.words().map(word => "{word}"))
}

test "report's totals are those of the series, whichever stretches it lists" with scenarios {
  with_tool(() => {
    ticks = unusual_ticks()
    report = run_command("report {unusual_run} --min-stretch {each("1ms", "1s", "1h")}").stdout
    expect report_part(report, 3).map(words => words[words.size - 3]) == [
      watt_hours_text(ticks.sum(tick => tick.available)),
      watt_hours_text(ticks.sum(tick => tick.harvested)),
      lost_text(ticks.filter(tick => tick.move is "sweep" | "return")),
      lost_text(ticks.filter(tick => tick.peak != "")),
      lost_text(ticks.filter(tick => tick.move is "up" | "down" and tick.peak == "")),
    ]
  })
}

test "report lists each stretch of the series that lasts --min-stretch" with scenarios {
  with_tool(() => {
    stretches =
      unusual_ticks().chunks_by(tick => tick.peak == "").filter(part => part[0].peak != "")
    (option, min_ticks) = each(("--min-stretch 1ms", 1), ("", 4), ("--min-stretch 1001ms", 5))
    long = stretches.filter(part => part.size >= min_ticks)
    lines = report_part(run_command("report {unusual_run} {option}").stdout, 2)[1..]
    for at, part in long {
      words = lines[at]
      expect (words[0], words[1], words[6]) == (part[0].time, length_text(part), lost_text(part))
      expect part.any(tick => tick.peak == words[2])
    }

    unlisted = lines[long.size..].map(words => words[..3].join(" "))
    if min_ticks == 1 {
      expect unlisted.is_empty()
    } else {
      expect unlisted == ["Not listed: {stretches.size - long.size}"]
    }
  })
}

// The shadows stand still, and the tracker circles a local peak from its return to the end. In the
// first run there's higher ground within a step of the peak, but not where the tracker steps. In
// the second there's some within a step of one of the three voltages that it visits.
test "a tracker that's stuck beside higher ground is on its local peak all along" with scenarios {
  with_tool(() => {
    (options, expected) = each(
      ("--seed 2287 --cloud-edge 2 --step 20", ["2.6", "12.4", "348.6"]),
      ("--seed 141 --cloud-size 50", ["10.6", "4.4", "347.2"]),
    )
    report = run_command("report --wind-speed 0 --grid-step 100 --duration 15s {options}").stdout
    expect report_part(report, 2).map(words => words[..3].join(" "))
      == ["From s For", expected.join(" ")]
  })
}

test "report lists the series' sweeps, and how far the last one got" with scenarios {
  with_tool(() => {
    report = run_command("report {unusual_run.replace("--duration 25s", "--duration 21s")}").stdout
    lines = report_part(report, 1)[1..]
    expect lines.map(words => words[2]) == ["9/9", "9/9", "4/9"]
    for at, cycle in unusual_ticks()[..84].chunks(40).list() {
      away = cycle.filter(tick => tick.move is "sweep" | "return")
      best = cycle.filter(tick => tick.move == "sweep").max_by(tick => tick.harvested)
        else panic("an interval has a sweep")
      expect lines[at][..2] == [away[0].time, length_text(away)]
      expect lines[at][3..] == [best.volts, best.harvested.to_fixed(1), lost_text(away)]
    }
  })
}

test "report's timeline has the series' mean powers and events" with scenarios {
  with_tool(() => {
    lines = report_part(run_command("report {unusual_run}").stdout, 0)[1..]
    periods = unusual_ticks().chunks(3).list()
    expect lines.size == periods.size
    expect lines.any(words => words[4..] == ["sweep,", "local", "peak"])
    for at, period in periods {
      words = lines[at]
      size = F64(period.size)
      expect words[0] == period[0].time
      expect number(words[1]).is_near(period.sum(tick => tick.available) / size, 0.05)
      expect number(words[2]).is_near(period.sum(tick => tick.harvested) / size, 0.05)
      expect words.any(word => word.starts_with("sweep"))
        == period.any(tick => tick.move == "sweep")
      expect words.has("peak") == period.any(tick => tick.peak != "")
    }
  })
}

// Two minutes in which both ratings clip, and the tracker sits on a local peak.
const rated_run = "--max-current 30.4 --sunlight 1100 --min-voltage 400 --max-voltage 700 "
  + "--grid-step 100 --step 20 --tick 5s --sweep-interval 120s --duration 120s"

// A shadow stands still, and the tracker settles on a hill of 1285 W beside one of 1464 W.
const two_hills = "--rows 1 --modules 8 --wind-speed 0 --cloud-size 30 --cloud-edge 5 --seed 5 "
  + "--min-voltage 100 --max-voltage 300 --grid-step 160 --step 10"

test "report and series show what the ratings clip" with scenarios {
  with_tool(() => {
    (name, command) = each(
      ("both_ratings.txt", "report --max-power 19000 {rated_run}"),
      ("under_the_rating.txt", "report --max-power 1300 {two_hills} --tick 1s --duration 6s"),
      ("clipped_hill.csv", "series --max-power 1150 {two_hills} --duration 800ms"),
      (
        "current_rating.csv",
        "series --max-current 20 --cloud-cover 0 --min-voltage 600 --grid-step 90 --step 10 "
          + "--duration 700ms",
      ),
    )
    expect run_command(command) == CommandResult { stdout: golden_text(name) }
  })
}

test "a rating that's never reached only adds two lines of zeros to a report" with scenarios {
  with_tool(() => {
    rating = each("--max-power 1000000000", "--max-current 1000000")
    lines = run_command("report {stuck_run} {rating}").stdout.lines().map(line => "{line}")
    expect lines.filter(line => not line.starts_with("Clipped"))
      == golden_text("stuck.txt").lines().map(line => "{line}")
    expect report_part(lines.join("\n"), 3)[2..4].map(words => words.join(" "))
      == ["Clipped by power 0.000 Wh 0.00%", "Clipped by current 0.000 Wh 0.00%"]
  })
}

test "a timeline line is clipped just if one of its ticks is" with scenarios {
  with_tool(() => {
    options = "{unusual_run} --max-power 600"
    periods = csv_rows(run_command("series {options}").stdout).chunks(3).list()
    counts = periods.map(rows => rows.count(row => row[8] != row[5]))
    expect counts.has(0) and counts.any(count => 0 < count < 3)
    expect report_part(run_command("report {options}").stdout, 0)[1..]
        .map(words => words[words.size - 1] == "clipped")
      == counts.map(count => count > 0)
  })
}

test "ratings that are out of range or too fine are refused" with scenarios {
  with_tool(() => {
    expect run_command("series --max-power {each("0", "1000000001")}")
      == refusal("--max-power must be 1 to 1000000000")
    expect run_command("series --max-power 1.5") == refusal("--max-power has to be an integer")
    expect run_command("series --max-current {each("0", "1000000.1")}")
      == refusal("--max-current must be 0.1 to 1000000")
    expect run_command("series --max-current 0.15")
      == refusal("--max-current has to be a number with at most 1 decimal places")
  })
}

test "curve shows two strings in different shade" with scenarios {
  with_tool(() => {
    expect run_command(
      "curve --at 80s --rows 2 --module-pitch 1.5 --min-voltage 427.4 --max-voltage 427.8"
    ) == CommandResult { stdout: golden_text("shaded_curve.csv") }
  })
}

test "curve falls to nothing at open circuit, whatever the ratings and the sweeps" with scenarios {
  with_tool(() => {
    expect run_command(
      "curve --cloud-cover 0 --rows 1 --min-voltage 755.7 --max-voltage 756.1 --max-power 1 "
        + "--max-current 0.1 --recheck --sweep-interval 250ms"
    )
      == CommandResult {
        stdout: """
          voltage_v,power_w,string_1_a
          755.7,17.683,0.0234
          755.8,9.747,0.0129
          755.9,1.808,0.0024
          756.0,0.000,0.0000
          756.1,0.000,0.0000

          """,
      }
  })
}

test "curve ignores the ratings" with scenarios {
  with_tool(() => {
    expect run_command("curve {unusual_run} --max-power 1 --max-current 0.1")
      == run_command("curve {unusual_run}")
  })
}

const size_header = "max_power_w,dc_ac_ratio,harvested_wh,clipped_wh,clipped_percent,clipped_s\n"

test "size prints a row for each rating, in the order given" with scenarios {
  with_tool(() => {
    rows: List<Text> = [
      "19000,1.09,431.473,47.136,9.14,55.000\n",
      "25000,0.83,435.593,30.345,5.88,55.000\n",
      "12000,1.73,322.225,183.256,35.54,80.000\n",
    ]

    expect run_command("size 19000 25000 12000 {rated_run}")
      == CommandResult { stdout: size_header + rows.join("") }
    expect run_command("size 12000 19000 12000 {rated_run}")
      == CommandResult { stdout: size_header + rows[2] + rows[0] + rows[2] }
  })
}

test "size gives no percentage of nothing, and its ratio ignores the weather and the limits"
    with scenarios {
  with_tool(() => {
    expect run_command("size 5000 --sunlight 0 --duration 1s {each("", "--max-voltage 300")}")
      == CommandResult { stdout: size_header + "5000,4.15,0.000,0.000,,0.000\n" }
  })
}

test "each row of size has the figures of its report and its series" with scenarios {
  with_tool(() => {
    for row in csv_rows(run_command("size 600 250 {unusual_run}").stdout) {
      options = "{unusual_run} --max-power {row[0]}"
      energy = report_part(run_command("report {options}").stdout, 3)
      expect (row[2], row[3], "{row[4]}%") == (energy[1][1], energy[2][3], energy[2][5])
      ticks = csv_rows(run_command("series {options}").stdout)
      expect number(row[5]) == 0.25 * F64(ticks.count(tick => tick[8] != tick[5]))
    }
  })
}

test "size refuses no rating, a bad one or --max-power, and prints no CSV" with scenarios {
  with_tool(() => {
    expect run_command("size") == refusal("too few arguments for WATTS...: expected at least 1")
    expect run_command("size 5000 {each("0", "-4", "1000000001")}")
      == refusal("WATTS must be 1 to 1000000000")
    expect run_command("size 5000 1.5") == refusal("WATTS has to be an integer")
    expect run_command(each("size 15000 --max-power 18000", "--max-power 18000 size 15000"))
      == refusal("size takes its ratings as WATTS, and not as --max-power")
    expect run_command("size 5000 --duration 250ms")
      == refusal("--duration isn't a multiple of --tick")
  })
}

test "series shows each recheck as the last tick of its sweep" with scenarios {
  with_tool(() => {
    (name, options) = each(
      (
        "recheck_wins.csv",
        "--cloud-cover 0 --min-voltage 540 --max-voltage 700 --grid-step 50 --step 26 "
          + "--sweep-interval 9s --duration 17s",
      ),
      (
        "recheck_in_a_return.csv",
        "--cloud-cover 0 --min-voltage 540 --max-voltage 750 --grid-step 70 --step 17 "
          + "--sweep-interval 6s --duration 18s",
      ),
      (
        "recheck_ties.csv",
        "--max-power 15000 --cloud-cover 0 --min-voltage 400 --max-voltage 660 --grid-step 80 "
          + "--step 70 --sweep-interval 8s --duration 15s",
      ),
      (
        "recheck_in_the_dark.csv",
        "--sunlight 0 --min-voltage 300 --max-voltage 500 --grid-step 100 --step 30 "
          + "--sweep-interval 5s --duration 11s",
      ),
    )
    expect run_command("series --recheck --tick 1s {options}")
      == CommandResult { stdout: golden_text(name) }
  })
}

// The second sweep's recheck loses, and the third's wins.
const rechecked_run = "--recheck --sunlight 950 --grid-step 100 --step 53 --tick 3s "
  + "--sweep-interval 33s --duration 96s"

test "report counts a recheck in every column of its sweep but Visited" with scenarios {
  with_tool(() => {
    expect run_command("report {rechecked_run}")
      == CommandResult { stdout: golden_text("rechecks.txt") }
  })
}

test "--recheck applies to every row of size" with scenarios {
  with_tool(() => {
    expect run_command("size 12000 16000 25000 {rechecked_run}") == CommandResult {
      stdout: size_header
        + "12000,1.73,195.708,73.415,23.33,54.000\n"
        + "16000,1.30,226.081,23.137,7.35,27.000\n"
        + "25000,0.83,227.877,0.000,0.00,0.000\n",
    }
  })
}

test "series shows a sweep that begins from a grid voltage saving that one for last"
    with scenarios {
  with_tool(() => {
    (name, options) = each(
      (
        "saved_wins.csv",
        "--cloud-cover 0 --min-voltage 510 --max-voltage 710 --grid-step 50 --step 50 "
          + "--sweep-interval 9s --duration 16s",
      ),
      (
        "saved_in_a_return.csv",
        "--cloud-cover 0 --min-voltage 560 --max-voltage 740 --grid-step 60 --step 30 "
          + "--sweep-interval 6s --duration 13s",
      ),
      (
        "saved_in_the_dark.csv",
        "--sunlight 0 --min-voltage 300 --max-voltage 600 --grid-step 100 --step 50 "
          + "--sweep-interval 6s --duration 12s",
      ),
    )
    expect run_command("series --recheck --tick 1s {options}")
      == CommandResult { stdout: golden_text(name) }
  })
}

// The run ends just before the third sweep's saved voltage.
test "report counts a saved voltage in Visited once it has been visited" with scenarios {
  with_tool(() => {
    expect run_command(
      "report --recheck --sunlight 950 --cloud-cover 0 --min-voltage 510 --max-voltage 710 "
        + "--grid-step 50 --step 50 --tick 1s --sweep-interval 9s --duration 22s"
    ) == CommandResult { stdout: golden_text("saved_for_last.txt") }
  })
}

test "size repeats the row of a repeated rating, with rechecks and a current rating"
    with scenarios {
  with_tool(() => {
    expect run_command(
      "size 6000 9000 6000 --recheck --max-current 14.5 --rows 2 --modules 18 --cells 72 "
        + "--bypass-diodes 2 --photocurrent 10.5 --seed 3 --grid-step 100 --step 25 --tick 1s "
        + "--sweep-interval 25s --duration 135s"
    )
      == CommandResult {
        stdout: size_header
          + "6000,2.17,145.652,90.420,34.97,65.000\n"
          + "9000,1.45,178.049,49.832,19.27,65.000\n"
          + "6000,2.17,145.652,90.420,34.97,65.000\n",
      }
  })
}

test "every row of size saves a grid voltage for last" with scenarios {
  with_tool(() => {
    expect run_command("size 15000 25000 --recheck --step 10 --duration 70s") == CommandResult {
      stdout: size_header
        + "15000,1.38,197.954,38.625,15.94,34.200\n"
        + "25000,0.83,232.318,0.000,0.00,0.000\n",
    }
  })
}

test "the interval has to be longer than the grid and the recheck, however short the run"
    with scenarios {
  with_tool(() => {
    command = "{each("report", "series", "size 5000")} --tick 1s --duration 5s"
    expect run_command("{command} --recheck --sweep-interval 27s")
      == refusal("--sweep-interval has to be longer than a sweep, which takes 27 ticks")
    expect run_command("{command} --recheck --sweep-interval 28s").exit_code == 0
    expect run_command("{command} --sweep-interval 27s").exit_code == 0
  })
}

test "curve ignores --recheck" with scenarios {
  with_tool(() => {
    command = "curve --min-voltage 600 --max-voltage 601 --sweep-interval 200ms"
    plain = run_command(command)
    expect plain.exit_code == 0 and run_command("{command} --recheck") == plain
  })
}

test "times that don't fit together are refused" with scenarios {
  with_tool(() => {
    expect run_command("series --tick 0s")
      == refusal("--tick: must be a whole number of milliseconds, from 1ms to 8760h")
    expect run_command("series --tick 1500us")
      == refusal("--tick: must be a whole number of milliseconds, from 1ms to 8760h")
    expect run_command("series --duration 250ms")
      == refusal("--duration isn't a multiple of --tick")
    expect run_command("series --sweep-interval 5050ms")
      == refusal("--sweep-interval isn't a multiple of --tick")
    expect run_command("series --sweep-interval 2600ms")
      == refusal("--sweep-interval has to be longer than a sweep, which takes 26 ticks")
  })
}

test "options that make no sense are refused" with scenarios {
  with_tool(() => {
    expect run_command("curve --rows 0") == refusal("--rows must be 1 to 10000")
    expect run_command("curve --cloud-cover 40") == refusal("--cloud-cover must be 0.0 to 1.0")
    expect run_command("curve --at 9000h") == refusal("--at: must be from 0s to 8760h")
    expect run_command("curve --min-voltage 800") == refusal("--min-voltage is above --max-voltage")
    expect run_command("curve --bypass-diodes 7")
      == refusal("--cells isn't a multiple of --bypass-diodes")
  })
}

test "no bypass diodes, equal limits and the shortest times are accepted" with scenarios {
  with_tool(() => {
    options = "--rows 2 --cloud-cover 0 --bypass-diodes 0 --min-voltage 600 --max-voltage 600"
    expect run_command("series {options} --tick 1ms --sweep-interval 2ms --duration 3ms")
      == CommandResult {
        stdout: """
          time_s,light_w_m2,move,voltage_v,harvested_w,available_w,best_voltage_v,local_peak_v
          0.000,1000.0,sweep,600.0,10328.665,10328.665,600.0,
          0.001,1000.0,hold,600.0,10328.665,10328.665,600.0,
          0.002,1000.0,sweep,600.0,10328.665,10328.665,600.0,

          """,
      }
  })
}

test "with equal limits, a recheck is its sweep's only tick, and the tracker holds" with scenarios {
  with_tool(() => {
    expect run_command(
      "series --recheck --cloud-cover 0 --rows 2 --bypass-diodes 0 --min-voltage 600 "
        + "--max-voltage 600 --tick 1ms --sweep-interval 3ms --duration 7ms"
    ) == CommandResult { stdout: golden_text("recheck_and_hold.csv") }
  })
}

test "a reader that goes away ends the tool with 141" with scenarios {
  with_tool(() => {
    process = start_command("curve --max-voltage 251")
    process.close_output()
    expect process.wait_for_exit(1m) == 141
  })
}
