// Runs the tracker against the field, one tick at a time.
import parallel
import ./account
import ./cell { Irradiance }
import ./field { Field, combine, is_peak_at_any_voltage, peak_at_any_voltage }
import ./power_curve { OperatingPoint, PowerCurve }
import ./ratings { Clipped, Ratings }
import ./sky { Elapsed, Sky, Weather }
import ./strings { StringCurve }
import ./tracker { Move, Settings, Tracker }
import ./units { Limits, Power, Voltage }

pub data Scenario {
  field: Field,
  weather: Weather,
  settings: Settings,
  tick_length: Duration,
  ticks: Size,
  ratings: Ratings = Ratings {},
} where tick_length > 0s, ticks > 0

// What happened during one tick. The light and the voltage are steady for the whole of it.
pub type Sample {
  pub readonly time: Elapsed,  // when the tick began
  pub readonly mean_light: Irradiance,
  pub readonly move: Move,
  pub readonly voltage: Voltage,
  pub readonly harvested: Power,
  pub readonly available: OperatingPoint,
  pub readonly usable: OperatingPoint,  // the most that the inverter would take
  pub readonly clipped: Clipped,
  pub readonly local_peak: OperatingPoint?,  // the one that the tracker is sitting on
  pub readonly sweep_best: OperatingPoint,   // the best that the latest sweep has measured so far
  pub readonly unlimited: OperatingPoint?,   // the peak at any voltage, if the run looked for it
  recheck: ProofOnly<Voltage?>,              // the latest sweep's, if it has one
}
  claim @harvested <= @usable.power
  claim @usable.power + @clipped.by_power + @clipped.by_current == @available.power
  claim if @unlimited is some(peak) { @available.power <= peak.power }
  claim if @local_peak is some(peak) {
    @move is :up | :down | :hold and peak.power * 100 < @usable.power * 99
  }

pub fn Sample.new(
  time: Elapsed,
  mean_light: Irradiance,
  tracker: Tracker,
  curve: PowerCurve,
  unlimited: OperatingPoint? = none,
  ratings: Ratings = Ratings {},
) -> Sample {
  require curve.limits == tracker.settings.limits
  proved require if unlimited is some(peak) { curve.global_peak().power <= peak.power }
  claim result.time == time and result.unlimited == unlimited
  claim result.move == tracker.move and result.voltage == tracker.voltage
  claim result.recheck == tracker.recheck_voltage
  claim result.harvested == ratings.intake(tracker.voltage, curve.power_at(tracker.voltage))
  claim curve.is_highest(result.available, curve.limits)
  claim result.sweep_best == tracker.sweep_best(result.harvested)
  claim result.clipped == ratings.clipped(result.available.power, result.usable.power)

  // The tracker is judged on what the inverter takes.
  claim result.usable == curve.taken_by(ratings).global_peak()
  claim if result.local_peak is some(peak) { curve.taken_by(ratings).is_peak(peak) }
  claim if tracker.move is :up | :down | :hold {
    result.local_peak == curve.taken_by(ratings)
      .local_peak_at(tracker.previous_voltage, tracker.voltage, tracker.settings.step)
  }

  // Without ratings, it's the field's own curve, and needs no copy and no second search.
  rated: PowerCurve? = if ratings.has_any() { curve.taken_by(ratings) } else { none }
  taken = rated else curve
  available = curve.global_peak()
  usable = if ratings.has_any() { taken.global_peak() } else { available }
  harvested = taken.power_at(tracker.voltage)
  Sample {
    time,
    mean_light,
    move: tracker.move,
    voltage: tracker.voltage,
    harvested,
    available,
    usable,
    clipped: ratings.clipped(available.power, usable.power),
    local_peak: if tracker.move.is_tracking {
      taken.local_peak_at(tracker.previous_voltage, tracker.voltage, tracker.settings.step)
    } else {
      none
    },
    sweep_best: tracker.sweep_best(harvested),
    unlimited,
    recheck: proof_only(tracker.recheck_voltage),
  }
}

// The recheck of the tick after this one. A sweep rechecks the voltage of the tick before it.
spec fn Sample.next_recheck(self, settings: Settings, next_tick: Int) -> Voltage? {
  if settings.rechecks and next_tick % settings.sweep_interval == 0 { @voltage } else { @recheck }
}

// What the field offers during one tick, which doesn't depend on the tracker.
pub data Conditions {
  time: Elapsed,
  mean_light: Irradiance,
  curve: PowerCurve,
  unlimited: OperatingPoint?,
}

pub fn Scenario.conditions(self, sky: Sky, tick: Int, looks_past_limits: Bool) -> Conditions {
  claim result.time == @tick_length * tick
  claim curve_at(@field, sky, result.time, @settings.limits) == result.curve
  claim before Field.lights(_, _, time) { time == @tick_length * tick }

  time = @tick_length * tick
  Solution { lights, strings, curve } = solve(@field, sky, time, @settings.limits)
  Conditions {
    time,
    mean_light: lights.sum(row => row.sum()) / F64(@field.rows * @field.modules_per_string),
    curve,
    unlimited: if looks_past_limits { peak_at_any_voltage(strings, curve) } else { none },
  }
}

// A tick's curve, for claims. It's optional, since a proof reads a panic as none.
pub fn curve_at(field: Field, sky: Sky, time: Elapsed, limits: Limits) -> PowerCurve? {
  solve(field, sky, time, limits).curve
}

data Solution { lights: List<List<Irradiance>>, strings: List<StringCurve>, curve: PowerCurve }

// `conditions` and `curve_at` share this call, so that a proof can see that they agree.
fn solve(field: Field, sky: Sky, time: Elapsed, limits: Limits) -> Solution {
  lights = field.lights(sky, time)
  strings = field.solve_strings(lights)
  curve = combine(strings, limits)
  Solution { lights, strings, curve }
}

// Solving the strings takes nearly all the time, so the cores share this many ticks at once.
pub const batch_size = 64

// Passes each tick's sample to `record`, in order. Finding the peak at any voltage takes time, so
// the samples only have it with `looks_past_limits`.
pub fn run<E>(scenario: Scenario, looks_past_limits: Bool, record: fn(Sample) fails E) {
  spec settings = scenario.settings

  // There's one sample for each tick, in order.
  claim if succeeds { deliver.calls.size == scenario.ticks }
  claim before deliver(sample, _) { sample.time == scenario.tick_length * deliver.calls.size }

  // The commands keep the tracker's rules, from the first tick to the last.
  claim before deliver(sample, _) {
    settings.limits.low <= sample.voltage <= settings.limits.high
  }

  claim before deliver(sample, _) {
    settings.is_on_schedule(deliver.calls.size, sample.recheck, sample.move, sample.voltage)
  }

  claim before deliver(sample, _) {
    if deliver.calls.size == 0 {
      sample.recheck is none
    } else {
      last deliver(previous, _) returned _
        and sample.recheck == previous.next_recheck(settings, deliver.calls.size)
    }
  }

  claim before deliver(sample, _) {
    sample.move.is_sweeping
      or (last deliver(previous, _) returned _
        and -settings.step <= sample.voltage - previous.voltage <= settings.step)
  }

  // No tick harvests more than the ratings allow.
  claim before deliver(sample, _) { scenario.ratings.allows(sample.voltage, sample.harvested) }

  // Its powers and its peaks are on that tick's curve, or on what the inverter takes from it.
  claim before deliver(sample, _) {
    curve = scenario.conditions(Sky(scenario.weather), deliver.calls.size, looks_past_limits).curve
    taken = curve.taken_by(scenario.ratings)
    curve.is_highest(sample.available, settings.limits)
      and taken.is_highest(sample.usable, settings.limits)
      and sample.clipped == scenario.ratings.clipped(sample.available.power, sample.usable.power)
      and sample.harvested == taken.power_at(sample.voltage)
      and if sample.local_peak is some(peak) { taken.is_peak(peak) }
  }

  // Its peak at any voltage only depends on the field, the weather and the time.
  claim before deliver(sample, _) {
    lights = scenario.field.lights(Sky(scenario.weather), sample.time)
    match sample.unlimited {
      some(peak) => is_peak_at_any_voltage(scenario.field.solve_strings(lights), peak)
      none => not looks_past_limits
    }
  }

  // It's what the plain account adds during that tick.
  claim before deliver(sample, _) {
    account.adds(scenario, Sky(scenario.weather), deliver.calls.size, sample)
  }

  // The tracker measures what the inverter took.
  claim before Tracker.advance(_, power) {
    last Sample.new returned sample and power == sample.harvested
  }

  sky = Sky(scenario.weather)
  var tracker = Tracker(scenario.settings)
  for first in 0..scenario.ticks by batch_size {
    invariant tracker.settings == settings and tracker.tick == first
    invariant account.of(scenario, sky, first) is some(now) and identical(tracker, now.tracker)
    invariant deliver.calls.size == tracker.tick
    invariant tracker.move.is_sweeping
      or (last deliver(previous, _) returned _
        and -settings.step <= tracker.voltage - previous.voltage <= settings.step)
    invariant tracker.tick == 0
      or (last deliver(previous, _) returned _
        and tracker.recheck_voltage == previous.next_recheck(settings, tracker.tick))

    count = min(batch_size, scenario.ticks - first)
    batch = parallel.filled_by(count, at => scenario.conditions(sky, first + at, looks_past_limits))
    for at, conditions in batch {
      invariant tracker.settings == settings and tracker.tick == first + at
      invariant account.of(scenario, sky, first + at) is some(now)
        and identical(tracker, now.tracker)
      invariant deliver.calls.size == tracker.tick
      invariant tracker.move.is_sweeping
        or (last deliver(previous, _) returned _
          and -settings.step <= tracker.voltage - previous.voltage <= settings.step)
      invariant tracker.tick == 0
        or (last deliver(previous, _) returned _
          and tracker.recheck_voltage == previous.next_recheck(settings, tracker.tick))

      sample = Sample(
        conditions.time, conditions.mean_light, tracker, conditions.curve, conditions.unlimited,
        scenario.ratings,
      )
      prove curve_at(scenario.field, sky, conditions.time, settings.limits) == conditions.curve
      spec before = tracker
      tracker.advance(sample.harvested)
      prove before.advanced(sample.harvested) is some(next) and identical(next, tracker)
      prove account.of(scenario, sky, first + at + 1) is some(next)
        and identical(tracker, next.tracker)
      prove account.adds(scenario, sky, first + at, sample)
      deliver(sample, record)
    }
  }
}

// A claim can't name the calls of a parameter, so `run` makes them all through this.
fn deliver<E>(sample: Sample, record: fn(Sample) fails E) { record(sample) }
