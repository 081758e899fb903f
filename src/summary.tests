import ./field { combine }
import ./ratings { Ratings }
import ./samples { samples_of, short_run }
import ./sky { Sky, Weather }
import ./tracker { Settings }
import ./units { Limits, VoltageStep, Volts }

fn expect_meter(meter: Meter, samples: [Sample]) {
  expect meter.ticks == samples.size
  expect meter.available == samples.sum(sample => sample.available.power.units)
  expect meter.harvested == samples.sum(sample => sample.harvested.units)
}

test "the total and the timeline's lines cover every tick once" {
  samples = samples_of(short_run)
  summary = summarize(short_run, 7)
  expect_meter(summary.total, samples)
  expect summary.timeline.size == 7
  for at, part in samples.chunks(43).list() {
    line = summary.timeline[at]
    expect_meter(line.meter, part)
    expect line.start == part[0].time
    expect line.has_sweep == part.any(sample => sample.move is :sweep)
    expect line.has_local_peak == part.any(sample => sample.local_peak is not none)
  }
}

test "each sweep is listed with the voltage that the tracker returned to" {
  // In the dark, all the voltages tie.
  weather = Weather { ..short_run.weather, sunlight: each(1000.0, 0.0) }
  scenario = Scenario { ..short_run, weather }
  samples = samples_of(scenario)
  sweeps = summarize(scenario, 1).sweeps
  expect sweeps.map(sweep => (sweep.start, sweep.visited)) == [(0s, 13), (10s, 13), (20s, 13)]
  for at, cycle in samples.chunks(100).list() {
    away = cycle.filter(sample => sample.move is :sweep | :returning)
    expect_meter(sweeps[at].meter, away)
    expect sweeps[at].best.voltage == away[away.size - 1].voltage

    most = cycle[..13].map(sample => sample.harvested).max()
    first = cycle.first_where(sample => sample.harvested == most) else panic("a sweep has a tick")
    expect sweeps[at].best == OperatingPoint { voltage: first.voltage, power: first.harvested }
  }
}

test "a recheck off the grid is part of its sweep and marks its line, but isn't a visit" {
  scenario = Scenario {
    ..short_run,
    weather: Weather { ..short_run.weather, cloud_cover: 0.0 },
    settings: Settings { ..short_run.settings, rechecks: true },
    ticks: 120,
  }

  samples = samples_of(scenario)
  recheck = samples[113]
  expect recheck.move is :recheck and recheck.voltage == samples[99].voltage

  summary = summarize(scenario, 120)
  sweep = summary.sweeps[1]
  expect_meter(sweep.meter, samples[100..114])
  expect sweep.visited == 13
  expect sweep.best == OperatingPoint { voltage: recheck.voltage, power: recheck.harvested }
  expect summary.timeline[113].has_sweep and not summary.timeline[114].has_sweep
}

test "the end of the run cuts a sweep short" {
  sweeps = summarize(Scenario { ..short_run, ticks: 105 }, 1).sweeps
  expect sweeps.map(sweep => sweep.visited) == [13, 5]
}

test "the stretches are the unbroken runs of ticks on a local peak" {
  samples = samples_of(short_run)
  runs = samples
    .chunks_by(sample => sample.local_peak is none)
    .filter(part => part[0].local_peak is not none)
  stretches = summarize(short_run, 1).stretches
  expect stretches.size == runs.size and runs.size > 1
  for at, part in runs {
    expect stretches[at].start == part[0].time
    expect_meter(stretches[at].meter, part)
    gaps = part.filter_map(sample => sample.available.power - (try sample.local_peak).power)
    expect stretches[at].widest_gap.watts() == gaps.max()
  }
}

// The same half minute as `short_run`, in fewer ticks.
const coarse_run = Scenario { ..short_run, tick_length: 2s, ticks: 15 }

test "the cost of the limits is what each tick's whole curve has over its part within them" {
  limits = Limits { low: 100, high: 110 }
  scenario = Scenario { ..coarse_run, settings: Settings { ..coarse_run.settings, limits } }
  sky = Sky(scenario.weather)
  var below = 0, above = 0, within = 0
  for tick in 0..15 {
    strings = scenario.field.solve_strings(scenario.field.lights(sky, 2s * tick))
    peak = combine(strings, Limits { low: 0, high: 10_000 }).global_peak()
    available = combine(strings, limits).global_peak().power.units
    within += available
    if peak.voltage < 100 { below += peak.power.units - available }
    if peak.voltage > 110 { above += peak.power.units - available }
  }

  cost = summarize(scenario, 1).limit_cost
  expect below > 0 and above > 0
  expect (cost.below, cost.above, cost.within) == (below, above, within)
  expect cost.at_any_voltage == below + above + within
}

// Up to 200 V, which is past the field's open circuit.
type Limit = Volts where 0 <= it <= 200

test "the energy at any voltage doesn't depend on the limits or the tracker" (
  ends: (Limit, Limit),
  step: VoltageStep,
  grid_step: VoltageStep,
  spare_ticks: u8,
) {
  limits = Limits { low: min(ends.0, ends.1), high: max(ends.0, ends.1) }
  sweep_interval = tracker.grid_size(limits, grid_step) + 1 + Int(spare_ticks)
  other = Scenario { ..coarse_run, settings: Settings { limits, step, grid_step, sweep_interval } }
  expect summarize(other, 1).limit_cost.at_any_voltage
    == summarize(coarse_run, 1).limit_cost.at_any_voltage
}

test "with ratings, the energy is divided up from each tick's usable power" {
  scenario = Scenario { ..short_run, ratings: Ratings { max_power: 1200, max_current: 11.5 } }
  var by_power = 0, by_current = 0, in_sweeps = 0, on_local_peaks = 0, other = 0
  for sample in samples_of(scenario) {
    clipped = (sample.available.power - sample.usable.power).units
    if sample.usable.power == 1200 { by_power += clipped } else { by_current += clipped }

    lost = (sample.usable.power - sample.harvested).units
    if sample.move is :sweep | :returning {
      in_sweeps += lost
    } else if sample.local_peak is not none {
      on_local_peaks += lost
    } else {
      other += lost
    }
  }

  summary = summarize(scenario, 1)
  total = summary.total
  parts = [by_power, by_current, in_sweeps, on_local_peaks, other]
  expect parts.all(part => part > 0) and total.harvested + parts.sum() == total.available
  expect (total.clipped_by_power, total.clipped_by_current) == (by_power, by_current)
  expect summary.losses() == Losses { in_sweeps, on_local_peaks, other }
}
