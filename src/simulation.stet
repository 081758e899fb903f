// Runs the tracker against the field, one tick at a time.
import ./cell { Irradiance }
import ./field { Field, combine }
import ./power_curve { OperatingPoint, PowerCurve }
import ./sky { Elapsed, Sky, Weather }
import ./tracker { Move, Settings, Tracker }
import ./units { Power, Voltage }

pub data Scenario {
  field: Field,
  weather: Weather,
  tracker: Settings,
  tick_length: Duration,
  ticks: Size,
} where tick_length > 0s, ticks > 0

// What happened during one tick. The light and the voltage are steady for the whole of it.
pub type Sample {
  pub readonly time: Elapsed,  // when the tick began
  pub readonly mean_light: Irradiance,
  pub readonly move: Move,
  pub readonly voltage: Voltage,
  pub readonly harvested: Power,
  pub readonly available: OperatingPoint,
}
  claim @harvested <= @available.power

pub fn Sample.new(
  time: Elapsed,
  mean_light: Irradiance,
  tracker: Tracker,
  curve: PowerCurve,
) -> Sample {
  require curve.limits == tracker.settings.limits
  claim result.move == tracker.move and result.voltage == tracker.voltage
  claim result.harvested == curve.power_at(tracker.voltage)
  claim curve.is_highest(result.available, curve.limits)

  Sample {
    time,
    mean_light,
    move: tracker.move,
    voltage: tracker.voltage,
    harvested: curve.power_at(tracker.voltage),
    available: curve.global_peak(),
  }
}

// Passes each tick's sample to `record`, in order.
pub fn run<E>(scenario: Scenario, record: fn(Sample) fails E) {
  field = scenario.field
  sky = Sky(scenario.weather)
  var tracker = Tracker(scenario.tracker)
  for tick in 0..scenario.ticks {
    time = scenario.tick_length * tick
    lights = field.lights(sky, time)
    mean_light = lights.sum(row => row.sum()) / F64(field.rows * field.modules_per_string)
    curve = combine(field.solve_strings(lights), scenario.tracker.limits)
    sample = Sample(time, mean_light, tracker, curve)
    tracker.advance(sample.harvested)
    record(sample)
  }
}
