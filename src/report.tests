import ./samples { samples_of, short_run }
import ./sky { Weather }
import ./tracker { Settings }
import ./units { VoltageStep }

type Step = Int where 5 <= it <= 60
type SpareTicks = Int where 1 <= it <= 8
type Ticks = Int where 1 <= it <= 40

// The grid has four voltages, and the interval is near the length of a sweep and its return.
test "what a report says of the tracking is true of the run's ticks" (
  step: Step,
  spare_ticks: SpareTicks,
  ticks: Ticks,
  rechecks: Bool,
  seed: u64,
) {
  limits = short_run.settings.limits
  sweep_interval = tracker.longest_sweep(limits, 40, rechecks) + spare_ticks
  scenario = Scenario {
    ..short_run,
    weather: Weather { ..short_run.weather, seed },
    settings: Settings { limits, step: VoltageStep(step), grid_step: 40, sweep_interval, rechecks },
    tick_length: 1s,
    ticks,
  }

  samples = samples_of(scenario)
  tracked = samples.map(sample => sample.move is :up | :down | :hold)
  cycles = tracked.chunks(sweep_interval).list()
  filled = cycles.count(cycle => cycle.size == sweep_interval and not cycle.has(true))
  var warning = List<Text>()
  if filled > 0 {
    warning.push("Sweeps that left no time to track: {filled} of {cycles.size}")
    warning.push("Try a longer --sweep-interval, a shorter --tick or a larger --step.")
  }

  // The sweeps have a title and a header, and then a row each.
  report = text(scenario, 1s)
  parts = report.split_text("\n\n").list()
  expect parts[1].lines()[2 + cycles.size..].map(line => "{line}") == warning

  if samples.any(sample => sample.local_peak is not none) {
    expect parts[2].starts_with("Stretches on a local peak")
  } else if tracked.has(true) {
    expect parts[2] == "The tracker never sat on a local peak."
  } else {
    expect parts[2] == "The tracker never got to track, so this run can't show a local peak."
  }
}
