// A run's summary, as text for a person to read.
import unicode
import ./account
import ./meter { Energy, Meter, percent, watt_hours }
import ./simulation { Scenario }
import ./sky { Sky }
import ./summary { Summary, TimelineLine, summarize }
import ./units { seconds }

const timeline_lines = 40
const bar_width = 30

const never_stuck = "The tracker never sat on a local peak.\n"

type Report { scenario: Scenario, summary: Summary }
  claim @summary.total.tracked_ticks == tracked_ticks(@scenario)

// How many of the run's ticks have the move `up`, `down` or `hold`.
spec fn tracked_ticks(scenario: Scenario) -> Int? {
  account.of(scenario, Sky(scenario.weather), scenario.ticks)?.tracked_ticks
}

// Runs the scenario. Stretches that are shorter than `min_stretch` are counted but not listed.
pub fn text(scenario: Scenario, min_stretch: Duration) -> Text {
  report = Report { scenario, summary: summarize(scenario, timeline_lines) }
  [
    report.timeline(),
    report.sweeps(),
    report.local_peaks(min_stretch),
    report.totals(),
    report.limit_cost(),
  ].join("\n")
}

fn Report.timeline(self) -> Text {
  full_scale = @summary.timeline
      .map(line => line.meter.mean_watts(line.meter.available))
      .max_by(watts => watts)
    else panic("a run has a tick")

  var rows: List<List<Text>> = [["From s", "Available W", "Harvested W", "# harvested, - lost"]]
  for line in @summary.timeline {
    available = line.meter.mean_watts(line.meter.available)
    harvested = line.meter.mean_watts(line.meter.harvested)
    rows.push([
      @time_text(line.start),
      available.to_fixed(1),
      harvested.to_fixed(1),
      bar(harvested, available, full_scale),
      events(line),
    ])
  }

  "Mean power\n" + unicode.format_table(rows, [:right, :right, :right])
}

fn bar(harvested: F64, available: F64, full_scale: F64) -> Text {
  if full_scale == 0.0 { return "" }
  "#".repeat(bar_length(harvested / full_scale)).pad_end(bar_length(available / full_scale), '-')
}

fn bar_length(share: F64) -> Size {
  (share * F64(bar_width)).round().to_int(0, bar_width) else panic("no bar is over the full scale")
}

fn events(line: TimelineLine) -> Text {
  var names = List<Text>()
  if line.has_sweep { names.push("sweep") }
  if line.has_local_peak { names.push("local peak") }
  if line.meter.clipped() > 0 { names.push("clipped") }
  names.join(", ")
}

fn Report.sweeps(self) -> Text {
  grid_size = @scenario.settings.grid_size()
  var rows: List<List<Text>> = [["From s", "For s", "Visited", "Best V", "Best W", "Lost Wh"]]
  for sweep in @summary.sweeps {
    rows.push([
      @time_text(sweep.start),
      @time_text(@length(sweep.meter)),
      "{sweep.visited}/{grid_size}",
      "{sweep.best.voltage}",
      F64(sweep.best.power).to_fixed(1),
      @energy_text(sweep.meter.lost()),
    ])
  }

  var text = "Sweeps, each with its return to the best voltage\n" + number_table(rows)
  filled = @summary.sweeps_leaving_no_time()
  if filled > 0 {
    text += "Sweeps that left no time to track: {filled} of {@summary.sweeps.size}\n"
      + "Try a longer --sweep-interval, a shorter --tick or a larger --step.\n"
  }

  text
}

fn Report.local_peaks(self, min_stretch: Duration) -> Text {
  // A tracker is only cleared by a run in which it could have got stuck.
  claim (result == never_stuck) == (@summary.stretches.is_empty() and tracked_ticks(@scenario) != 0)

  match @summary.verdict() {
    :never_tracked => "The tracker never got to track, so this run can't show a local peak.\n"
    :never_stuck => never_stuck
    :got_stuck => @stretches(min_stretch)
  }
}

fn Report.stretches(self, min_stretch: Duration) -> Text {
  listed = @summary.stretches.filter(stretch => @length(stretch.meter) >= min_stretch)
  var rows: List<List<Text>> = [
    ["From s", "For s", "Local V", "Local W", "Global V", "Global W", "Lost Wh"],
  ]

  for stretch in listed {
    gap = stretch.widest_gap
    rows.push([
      @time_text(stretch.start),
      @time_text(@length(stretch.meter)),
      "{gap.local.voltage}",
      F64(gap.local.power).to_fixed(1),
      "{gap.global.voltage}",
      F64(gap.global.power).to_fixed(1),
      @energy_text(stretch.meter.lost()),
    ])
  }

  var text = "Stretches on a local peak, with both peaks when their powers differed most\n"
  if not listed.is_empty() { text += number_table(rows) }
  unlisted = @summary.stretches.size - listed.size
  if unlisted > 0 {
    text += "Not listed: {unlisted.with_noun("stretch", "stretches")} "
      + "shorter than {min_stretch}\n"
  }

  text
}

fn Report.totals(self) -> Text {
  total = @summary.total
  losses = @summary.losses()
  var lines: List<(Str, Energy)> = [("Available", total.available), ("Harvested", total.harvested)]
  if @scenario.ratings.has_any() {
    lines.push(("Clipped by power", total.clipped_by_power))
    lines.push(("Clipped by current", total.clipped_by_current))
  }

  lines.append([
    ("Lost in sweeps", losses.in_sweeps),
    ("Lost on local peaks", losses.on_local_peaks),
    ("Lost in other tracking", losses.other),
  ])

  "Energy over {@time_text(@length(total))} s\n" + @energy_table(lines)
}

fn Report.limit_cost(self) -> Text {
  cost = @summary.limit_cost
  "Cost of the limits, {cost.limits.low} to {cost.limits.high} V\n" + @energy_table([
    ("At any voltage", cost.at_any_voltage),
    ("Lost below the limits", cost.below),
    ("Lost above the limits", cost.above),
    ("Left within the limits", cost.within),
  ])
}

// Each line has its share of the first line's energy, unless that's zero.
fn Report.energy_table(self, lines: [(Str, Energy)]) -> Text {
  (_, whole) = lines[0]
  rows = lines.map(((name, energy)) => {
    var row: List<Text> = [name, "{@energy_text(energy)} Wh"]
    if whole > 0 { row.push("{percent(energy, whole).to_fixed(2)}%") }

    row
  })

  unicode.format_table(rows, [:left, :right, :right])
}

fn Report.length(self, meter: Meter) -> Duration { @scenario.tick_length * meter.ticks }

fn Report.energy_text(self, energy: Energy) -> Text {
  watt_hours(energy, @scenario.tick_length).to_fixed(3)
}

// Times have as many decimal places as the tick does, so that they line up.
fn Report.time_text(self, time: Duration) -> Text {
  (_, fraction) = seconds(@scenario.tick_length).text().without_trailing_zeros().cut('.')
  time.float_seconds().to_fixed(fraction?.size else 0)
}

fn number_table(rows: [List<Text>]) -> Text {
  unicode.format_table(rows, List.filled(rows[0].size, unicode.Align.right))
}
