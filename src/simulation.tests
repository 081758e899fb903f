import ./model
import ./ratings { CurrentRating, PowerRating }
import ./samples { curve_of, samples_of, short_run }
import ./strings { Module }
import ./units { Limits, Volts, Watts }

// A tracker's samples on curves that a test has made up, in ticks of 100 ms.
pub fn samples_on(
  settings: Settings,
  ticks: Size,
  curve_at: fn(Int) -> PowerCurve,
) -> List<Sample> {
  var tracker = Tracker(settings), samples = List<Sample>()
  for tick in 0..ticks {
    sample =
      Sample(Conditions { time: 100ms * tick, mean_light: 0.0, curve: curve_at(tick) }, tracker)
    tracker.advance(sample.harvested)
    samples.push(sample)
  }

  samples
}

fn under(weather: Weather) -> List<Sample> { samples_of(Scenario { ..short_run, weather }) }

test "under a clear sky, the tracker settles within 1% of the peak" {
  samples = under(Weather { ..short_run.weather, cloud_cover: 0.0 })
  expect samples.size == 300 and samples[299].time == 29.9s
  expect samples[30..100].all(sample => F64(sample.harvested) > 0.99 * F64(sample.available.power))
}

test "in the dark, nothing is available or harvested" {
  samples = under(Weather { ..short_run.weather, sunlight: 0.0 })
  expect samples.all(sample => sample.available.power == 0 and sample.harvested == 0)
}

test "the light only changes if there's wind" {
  still = under(Weather { ..short_run.weather, wind_speed: 0.0 })
  expect still.all(sample => sample.available == still[0].available)
  expect Set.of(samples_of(short_run).map(sample => sample.available.power.units)).size > 50
}

test "each tick's powers are the model's, in that tick's light" {
  sky = Sky(short_run.weather)
  samples = samples_of(short_run)
  for at in 0..samples.size by 23 {
    sample = samples[at]
    lights = short_run.field.lights(sky, 100ms * at)
    for (voltage, power) in [
      (sample.voltage, sample.harvested),
      (sample.available.voltage, sample.available.power),
    ] {
      current = lights.sum(row => model.string_current(short_run.field.module, row, F64(voltage)))
      expect F64(power).is_near(F64(voltage) * current, 0.002 * F64(voltage))
    }
  }
}

test "any modules in any weather can be simulated" (module: Module, weather: Weather) {
  settings = Settings {
    limits: Limits { low: 0, high: 20 },
    step: 3,
    grid_step: 7,
    sweep_interval: 6,
  }

  field = Field { ..short_run.field, module }
  samples = samples_of(Scenario { ..short_run, field, weather, settings, ticks: 8 })
  expect samples.all(sample => sample.harvested <= sample.available.power)
  expect samples.map(sample => sample.move is :sweep)
    == [true, true, true, false, false, false, true, true]
}

test "even light has one peak, so the tracker is never on a local one" {
  samples = under(Weather { ..short_run.weather, cloud_cover: each(0.0, 1.0) })
  expect samples.all(sample => sample.local_peak is none)
}

test "a tracker that's sweeping or returning isn't sitting on a peak" {
  stuck = samples_of(short_run).filter(sample => sample.local_peak is not none)
  expect not stuck.is_empty() and stuck.all(sample => sample.move is :up | :down)
}

test "a shadow that stays traps the tracker, until the next sweep frees it" {
  limits = short_run.settings.limits
  sunny = combine(short_run.field.solve_strings([[1000.0, 1000.0, 1000.0, 1000.0]]), limits)
  shaded = combine(short_run.field.solve_strings([[1000.0, 1000.0, 200.0, 200.0]]), limits)
  samples = samples_on(short_run.settings, 200, tick => if tick < 50 { sunny } else { shaded })
  shares = samples.map(sample => F64(sample.harvested) / F64(sample.available.power))
  expect samples[50..100].all(sample => sample.local_peak is not none)
  expect shares[50..100].all(share => share < 0.5)
  expect samples[160..].all(sample => sample.local_peak is none)
  expect shares[160..].all(share => share > 0.95)
}

type Height = Int where 1 <= it <= 9
type Heights = List<Height> where 1 <= it.size <= 30
type SmallStep = Volts where 0.1 <= it <= 1.2
type StepCount = Int where 1 <= it <= 12

// The greatest height that can be reached from a position without going downhill.
fn model_hilltop(heights: [Height], from: Size) -> Int {
  var top = 0
  for to, height in heights {
    is_uphill = if to < from {
      heights[to..from + 1].reversed().is_sorted()
    } else {
      heights[from..to + 1].is_sorted()
    }

    if is_uphill { top = max(top, height) }
  }

  top
}

test "in steady light, a tracker is marked just if the hill that it ends up on is too low" (
  heights: Heights,
  step: SmallStep,
  grid_step: SmallStep,
) {
  curve = curve_of(heights.map(height => Power(height)))
  settings = Settings { limits: curve.limits, step, grid_step, sweep_interval: 1000 }

  samples = samples_on(settings, 240, _ => curve)

  // By now its moves repeat. The steps may be cut short, or run from one limit to the other.
  best = samples[200..].min_by(sample => (-sample.harvested.units, sample.voltage.units))
    else panic("there are samples")
  top = model_hilltop(heights, (best.voltage - curve.limits.low).units)
  expected: Power? = if heights.any(height => height > top) { Power(top) } else { none }
  for sample in samples {
    if sample.move.is_tracking { expect sample.local_peak?.power == expected }
  }
}

// The limits and the grid are whole steps apart, so no step is cut short, and no two powers tie.
test "in steady light, a climbing tracker already has the mark that it ends up with" (
  heights: Heights,
  step: SmallStep,
  steps_per_grid_step: StepCount,
) {
  size = (heights.size - 1) * step.units + 1
  curve =
    curve_of(List.filled_by(size, at => { Watts.units(heights[at % heights.size] * 1000 + at) }))

  settings = Settings {
    limits: curve.limits,
    step,
    grid_step: step * steps_per_grid_step,
    sweep_interval: 1000,
  }

  marks = samples_on(settings, 120, _ => curve)
    .filter(sample => sample.move.is_tracking)
    .map(sample => sample.local_peak)
  expect marks.size > 30 and marks.all(mark => mark == marks[marks.size - 1])
}

test "a long run is one tracker's, which keeps its schedule and its step to the end" {
  settings = Settings {
    limits: Limits { low: 30, high: 31 },
    step: 0.1,
    grid_step: 0.4,
    sweep_interval: 37,
  }

  field = Field { ..short_run.field, rows: 1, modules_per_string: 1 }
  samples = samples_of(Scenario { ..short_run, field, settings: settings, ticks: 10_000 })
  expect samples.size == 10_000

  var tracker = Tracker(settings)
  for tick, sample in samples {
    expect (sample.time, sample.move, sample.voltage)
      == (100ms * tick, tracker.move, tracker.voltage)
    tracker.advance(sample.harvested)
  }

  for cycle in samples.chunks(37) {
    expect cycle[..3].map(sample => sample.voltage) == [30.0, 30.4, 30.8]
    for at in 3..cycle.size {
      expect cycle[at].move is not :sweep
      expect -0.1 <= cycle[at].voltage - cycle[at - 1].voltage <= 0.1
    }
  }
}

test "with ratings, each tick's powers are what a look at every voltage gives" {
  (max_power, max_current): (PowerRating?, CurrentRating?) =
    each((1200, none), (none, 9.5), (1200, 11.5))
  scenario = Scenario { ..short_run, ratings: Ratings { max_power, max_current } }
  sky = Sky(scenario.weather)
  limits = scenario.settings.limits
  samples = samples_of(scenario)
  expect samples.any(sample => sample.usable.power < sample.available.power)
  expect samples.map(sample => sample.available)
    == samples_of(short_run).map(sample => sample.available)

  var tracker = Tracker(scenario.settings)
  for sample in samples {
    curve = combine(scenario.field.solve_strings(scenario.field.lights(sky, sample.time)), limits)
    taken = limits.voltages().map(voltage => {
      var bounds: List<Watts> = [curve.power_at(voltage)]
      if max_power is some(watts) { bounds.push(Watts(watts)) }
      if max_current is some(amps) {
        bounds.push(
          Watts.units(
            (F64(voltage) * F64(amps) * 1000.0).round().to_int() else panic("it's finite")
          )
        )
      }

      bounds.min() else panic("there's a bound")
    })

    expect sample.voltage == tracker.voltage
    expect sample.harvested == taken[(sample.voltage - limits.low).units]
    expect sample.usable.power == taken.max()
    tracker.advance(sample.harvested)
  }
}
