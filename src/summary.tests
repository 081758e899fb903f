import ./samples { samples_of, short_run }
import ./sky { Weather }

fn expect_meter(meter: Meter, samples: [Sample]) {
  expect meter.ticks == samples.size
  expect meter.available == samples.sum(sample => sample.available.power.units)
  expect meter.harvested == samples.sum(sample => sample.harvested.units)
}

test "the total and the periods cover every tick once" {
  samples = samples_of(short_run)
  summary = summarize(short_run, 7)
  expect_meter(summary.total, samples)
  expect summary.periods.size == 7
  for at, part in samples.chunks(43).list() {
    period = summary.periods[at]
    expect_meter(period.meter, part)
    expect period.start == part[0].time
    expect period.has_sweep == part.any(sample => sample.move is :sweep)
    expect period.has_local_peak == part.any(sample => sample.local_peak is not none)
  }
}

test "each sweep is listed with the voltage that the tracker returned to" {
  // In the dark, all the voltages tie.
  weather = Weather { ..short_run.weather, sunlight: each(1000.0, 0.0) }
  scenario = Scenario { ..short_run, weather }
  samples = samples_of(scenario)
  sweeps = summarize(scenario, 1).sweeps
  expect sweeps.map(sweep => (sweep.start, sweep.visited)) == [(0s, 13), (10s, 13), (20s, 13)]
  for at, cycle in samples.chunks(100).list() {
    away = cycle.filter(sample => sample.move is :sweep | :returning)
    expect_meter(sweeps[at].meter, away)
    expect sweeps[at].best.voltage == away[away.size - 1].voltage

    most = cycle[..13].map(sample => sample.harvested).max()
    first = cycle.first_where(sample => sample.harvested == most) else panic("a sweep has a tick")
    expect sweeps[at].best == OperatingPoint { voltage: first.voltage, power: first.harvested }
  }
}

test "the end of the run cuts a sweep short" {
  sweeps = summarize(Scenario { ..short_run, ticks: 105 }, 1).sweeps
  expect sweeps.map(sweep => sweep.visited) == [13, 5]
}

test "the stretches are the unbroken runs of ticks on a local peak" {
  samples = samples_of(short_run)
  runs = samples
    .chunks_by(sample => sample.local_peak is none)
    .filter(part => part[0].local_peak is not none)
  stretches = summarize(short_run, 1).stretches
  expect stretches.size == runs.size and runs.size > 1
  for at, part in runs {
    expect stretches[at].start == part[0].time
    expect_meter(stretches[at].meter, part)
    gaps = part.filter_map(sample => sample.available.power - (try sample.local_peak).power)
    expect stretches[at].widest_gap.watts() == gaps.max()
  }
}
