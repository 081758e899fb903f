import server/scenarios
import /src/main { golden_text, printed_by }
import ./output {
  EnergyRow, Tick, read_energy, read_series, read_stretches, read_sweeps, read_timeline,
}
import ./runs { rated_run, rechecked_run, stuck_run, two_hills, unusual_run }

test "report prints what README.md shows for its first run" with scenarios {
  expect printed_by("report --seed 123 --duration 10s --tick 1s --grid-step 180 --step 10")
    == golden_text("first_run.txt")
}

test "report shows the tracker sitting on a local peak" with scenarios {
  expect printed_by("report {stuck_run}") == golden_text("stuck.txt")
}

test "report ends with the cost of the limits" with scenarios {
  (name, options) = each(
    ("long_strings.txt", "--modules 30 --cloud-cover 0 --tick 1s --grid-step 250 --duration 6s"),
    ("short_strings.txt", "--modules 6 --cloud-cover 0 --tick 1s --grid-step 250 --duration 6s"),
    ("clear_sky.txt", "--cloud-cover 0 --tick 1s --grid-step 180 --duration 6s"),
    (
      "narrow_limits.txt",
      "--min-voltage 580 --max-voltage 620 --tick 10s --sweep-interval 120s --duration 120s",
    ),
    (
      "equal_limits.txt",
      "--cloud-cover 0 --min-voltage 650 --max-voltage 650 --tick 1s --duration 3s",
    ),
    ("dark.txt", "--sunlight 0 --tick 1s --grid-step 250 --duration 6s"),
    (
      "past_ceiling.txt",
      "--rows 1 --modules 400 --cloud-cover 0 --tick 1s --grid-step 250 --duration 2s",
    ),
  )
  expect printed_by("report {options}") == golden_text(name)
}

test "report gives no percentages of nothing" with scenarios {
  text = printed_by("report --sunlight 0 --duration 100ms")
  expect text.contains("The tracker never got to track, so this run can't show a local peak.")
  expect text.contains("Harvested               0.000 Wh\n")
}

test "report leaves fractions out of its times if the tick has none" with scenarios {
  expect printed_by("report --sunlight 0 --tick 1s --duration 2s").contains("Energy over 2 s\n")
}

// In the second run, two returns land on their interval's last tick, and the third is cut short.
test "report says which sweeps left no time to track, and if the tracker never got to"
    with scenarios {
  (name, options) = each(
    ("never_tracked.txt", "--tick 2s --duration 120s"),
    (
      "no_tick_to_spare.txt",
      "--cloud-cover 0 --min-voltage 500 --max-voltage 700 --grid-step 100 --step 40 "
        + "--tick 1s --sweep-interval 6s --duration 17s",
    ),
    (
      "one_long_return.txt",
      "--seed 5 --grid-step 100 --step 20 --tick 2s --sweep-interval 30s --duration 120s",
    ),
  )
  expect printed_by("report --sunlight 950 {options}") == golden_text(name)
}

test "report lists a stretch that lasts just --min-stretch, and counts the shorter ones"
    with scenarios {
  expect printed_by(
    "report --min-stretch 6s --sunlight 950 --seed 2 --rows 2 --min-voltage 300 "
      + "--max-voltage 700 --grid-step 100 --step 25 --tick 2s --sweep-interval 80s "
      + "--duration 160s"
  ) == golden_text("min_stretch.txt")
}

test "report counts the stretches that are too short to list" with scenarios {
  expect printed_by("report {stuck_run} --min-stretch 15s")
    .contains("differed most\nNot listed: 1 stretch shorter than 15s\n")
}

// At a few milliamperes, a step of 0.1 V often leaves the rounded power as it was.
test "a small module under a clear sky has no local peak" with scenarios {
  report = printed_by(
    "report --cloud-cover 0 --rows 1 --modules 1 --cells 12 --photocurrent 0.005 "
      + "--shunt-resistance 20000 --min-voltage 0 --max-voltage 8 --step 0.1 --grid-step 3 "
      + "--duration 10s"
  )
  expect report.contains("The tracker never sat on a local peak.")
}

// The shadows stand still, and the tracker circles a local peak from its return to the end. In the
// first run there's higher ground within a step of the peak, but not where the tracker steps. In
// the second there's some within a step of one of the three voltages that it visits.
test "a tracker that's stuck beside higher ground is on its local peak all along" with scenarios {
  (options, expected) = each(
    ("--seed 2287 --cloud-edge 2 --step 20", ("2.6", "12.4", "348.6")),
    ("--seed 141 --cloud-size 50", ("10.6", "4.4", "347.2")),
  )
  report = printed_by("report --wind-speed 0 --grid-step 100 --duration 15s {options}")
  stretches = read_stretches(report)
  expect stretches.listed.map(row => (row.start, row.length, row.local_volts)) == [expected]
  expect stretches.notes.is_empty()
}

test "report and series show what the ratings clip" with scenarios {
  (name, command) = each(
    ("both_ratings.txt", "report --max-power 19000 {rated_run}"),
    ("under_the_rating.txt", "report --max-power 1300 {two_hills} --tick 1s --duration 6s"),
    ("clipped_hill.csv", "series --max-power 1150 {two_hills} --duration 800ms"),
    (
      "current_rating.csv",
      "series --max-current 20 --cloud-cover 0 --min-voltage 600 --grid-step 90 --step 10 "
        + "--duration 700ms",
    ),
  )
  expect printed_by(command) == golden_text(name)
}

test "a rating that's never reached only adds two lines of zeros to a report" with scenarios {
  rating = each("--max-power 1000000000", "--max-current 1000000")
  report = printed_by("report {stuck_run} {rating}")
  expect report.lines().filter(line => not line.starts_with("Clipped"))
    == golden_text("stuck.txt").lines()
  expect read_energy(report)[2..4] == [
    EnergyRow { name: "Clipped by power", energy: "0.000 Wh", share: "0.00%" },
    EnergyRow { name: "Clipped by current", energy: "0.000 Wh", share: "0.00%" },
  ]
}

test "report counts a recheck that's off the grid in every column of its sweep but Visited"
    with scenarios {
  expect printed_by("report {rechecked_run}") == golden_text("rechecks.txt")
}

// The run ends just before the third sweep's saved voltage.
test "report counts a saved voltage in Visited once it has been visited" with scenarios {
  expect printed_by(
    "report --recheck --sunlight 950 --cloud-cover 0 --min-voltage 510 --max-voltage 710 "
      + "--grid-step 50 --step 50 --tick 1s --sweep-interval 9s --duration 22s"
  ) == golden_text("saved_for_last.txt")
}

// The rest compare each part of a report with the series of the same run.

fn unusual_ticks() -> List<Tick> { read_series(printed_by("series {unusual_run}")) }

fn start_text(ticks: [Tick]) -> Text { ticks[0].time.to_fixed(2) }

fn length_text(ticks: [Tick]) -> Text { (0.25 * F64(ticks.size)).to_fixed(2) }

fn watt_hours_text(watts: F64) -> Text { (watts * 0.25 / 3600.0).to_fixed(3) }

fn lost_text(ticks: [Tick]) -> Text {
  watt_hours_text(ticks.sum(tick => tick.available - tick.harvested))
}

test "report's timeline has the series' mean powers and events" with scenarios {
  rows = read_timeline(printed_by("report {unusual_run}"))
  parts = unusual_ticks().chunks(3).list()
  expect rows.size == parts.size
  expect rows.any(row => row.events == ["sweep", "local peak"])
  for at, part in parts {
    row = rows[at]
    size = F64(part.size)
    expect row.start == start_text(part)
    expect row.available.is_near(part.sum(tick => tick.available) / size, 0.05)
    expect row.harvested.is_near(part.sum(tick => tick.harvested) / size, 0.05)
    expect row.events.has("sweep") == part.any(tick => tick.move == "sweep")
    expect row.events.has("local peak") == part.any(tick => tick.is_stuck())
  }
}

test "a timeline line is clipped just if one of its ticks is" with scenarios {
  options = "{unusual_run} --max-power 600"
  parts = read_series(printed_by("series {options}")).chunks(3).list()
  counts = parts.map(part => part.count(tick => tick.is_clipped()))
  expect counts.has(0) and counts.any(count => 0 < count < 3)
  expect read_timeline(printed_by("report {options}")).map(row => row.events.last() == "clipped")
    == counts.map(count => count > 0)
}

test "report lists the series' sweeps, and how far the last one got" with scenarios {
  report = printed_by("report {unusual_run.replace("--duration 25s", "--duration 21s")}")
  rows = read_sweeps(report)
  expect rows.map(row => row.visited) == ["9/9", "9/9", "4/9"]
  for at, cycle in unusual_ticks()[..84].chunks(40).list() {
    row = rows[at]
    away = cycle.filter(tick => tick.move is "sweep" | "return")
    best = cycle.filter(tick => tick.move == "sweep").max_by(tick => tick.harvested)
      else panic("an interval has a sweep")
    expect (row.start, row.length, row.lost)
      == (start_text(away), length_text(away), lost_text(away))
    expect (row.best_volts, row.best_watts) == (best.volts.to_fixed(1), best.harvested.to_fixed(1))
  }
}

test "report lists each stretch of the series that lasts --min-stretch" with scenarios {
  parts = unusual_ticks().chunks_by(tick => tick.is_stuck()).filter(part => part[0].is_stuck())
  (option, min_ticks) = each(("--min-stretch 1ms", 1), ("", 4), ("--min-stretch 1001ms", 5))
  long = parts.filter(part => part.size >= min_ticks)
  stretches = read_stretches(printed_by("report {unusual_run} {option}"))
  expect stretches.listed.size == long.size
  for at, part in long {
    row = stretches.listed[at]
    expect (row.start, row.length, row.lost)
      == (start_text(part), length_text(part), lost_text(part))
    expect part.any(tick => tick.local_peak_volts?.to_fixed(1) == row.local_volts)
  }

  if min_ticks == 1 {
    expect stretches.notes.is_empty()
  } else {
    expect stretches.notes is [note] and note.starts_with("Not listed: {parts.size - long.size} ")
  }
}

test "report's totals are those of the series, whichever stretches it lists" with scenarios {
  ticks = unusual_ticks()
  other = ticks.filter(tick => tick.move is "up" | "down" and not tick.is_stuck())
  report = printed_by("report {unusual_run} --min-stretch {each("1ms", "1s", "1h")}")
  expect read_energy(report).map(row => "{row.name} {row.energy}") == [
    "Available {watt_hours_text(ticks.sum(tick => tick.available))} Wh",
    "Harvested {watt_hours_text(ticks.sum(tick => tick.harvested))} Wh",
    "Lost in sweeps {lost_text(ticks.filter(tick => tick.move is "sweep" | "return"))} Wh",
    "Lost on local peaks {lost_text(ticks.filter(tick => tick.is_stuck()))} Wh",
    "Lost in other tracking {lost_text(other)} Wh",
  ]
}
