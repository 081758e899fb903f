// Runs the tracker against the field, one tick at a time.
part run_rules

import parallel
import ./account
import ./cell { Irradiance }
import ./field { Field, combine, is_peak_at_any_voltage, peak_at_any_voltage }
import ./local_peak { local_peak_at }
import ./power_curve { OperatingPoint, PowerCurve }
import ./ratings { Clipped, Ratings }
import ./sky { Elapsed, Sky, Weather }
import ./strings { StringCurve }
import ./tracker { Move, Settings, Tracker }
import ./units { Limits, Power, Voltage }

pub data Scenario {
  field: Field,
  weather: Weather,
  settings: Settings,
  tick_length: Duration,
  ticks: Size,
  ratings: Ratings = Ratings {},
} where tick_length > 0s, ticks > 0

// What the field offers during one tick, which doesn't depend on the tracker.
pub type Conditions {
  time: Elapsed,
  mean_light: Irradiance,
  pub readonly curve: PowerCurve,
  peak_at_any_voltage: OperatingPoint? = none,  // if it was asked for
}

spec fn Conditions.peak_tops_the_curve(self) -> Bool {
  if @peak_at_any_voltage is some(peak) { @curve.global_peak().power <= peak.power }
}

// What happened during one tick. The light and the voltage are steady for the whole of it.
pub type Sample {
  pub readonly time: Elapsed,  // when the tick began
  pub readonly mean_light: Irradiance,
  pub readonly move: Move,
  pub readonly voltage: Voltage,
  pub readonly harvested: Power,
  pub readonly available: OperatingPoint,
  pub readonly usable: OperatingPoint,  // the most that the inverter would take
  pub readonly clipped: Clipped,
  pub readonly local_peak: OperatingPoint?,  // the one that the tracker is sitting on
  pub readonly sweep_best: OperatingPoint,  // the best that the latest sweep has measured so far
  pub readonly peak_at_any_voltage: OperatingPoint?,  // if the run was asked for it
  recheck: ProofOnly<Voltage?>,  // the latest sweep's, if it has one
}
  claim @harvested <= @usable.power
  claim @usable.power + @clipped.by_power + @clipped.by_current == @available.power
  claim if @peak_at_any_voltage is some(peak) { @available.power <= peak.power }
  claim if @local_peak is some(peak) {
    @move is :up | :down | :hold and peak.power * 100 < @usable.power * 99
  }

pub fn Sample.new(
  conditions: Conditions,
  tracker: Tracker,
  ratings: Ratings = Ratings {},
) -> Sample {
  require conditions.curve.limits == tracker.settings.limits
  proved require conditions.peak_tops_the_curve()

  spec offered = conditions.curve
  claim result.time == conditions.time
  claim result.peak_at_any_voltage == conditions.peak_at_any_voltage
  claim result.move == tracker.move and result.voltage == tracker.voltage
  claim result.recheck == tracker.recheck_voltage
  claim result.harvested == ratings.intake(tracker.voltage, offered.power_at(tracker.voltage))
  claim offered.is_highest(result.available, offered.limits)
  claim result.sweep_best == tracker.sweep_best(result.harvested)
  claim result.clipped == ratings.clipped(result.available.power, result.usable.power)

  // The tracker is judged on what the inverter takes.
  claim result.usable == offered.taken_by(ratings).global_peak()
  claim if result.local_peak is some(peak) { offered.taken_by(ratings).is_peak(peak) }
  claim if tracker.move is :up | :down | :hold {
    result.local_peak == local_peak_at(
      offered.taken_by(ratings),
      tracker.previous_voltage,
      tracker.voltage,
      tracker.settings.step,
    )
  }

  // Without ratings, it's the field's own curve, and needs no copy and no second search.
  curve = conditions.curve
  rated: PowerCurve? = if ratings.has_any() { curve.taken_by(ratings) } else { none }
  taken = rated else curve
  available = curve.global_peak()
  usable = rated?.global_peak() else available
  harvested = taken.power_at(tracker.voltage)
  Sample {
    time: conditions.time,
    mean_light: conditions.mean_light,
    move: tracker.move,
    voltage: tracker.voltage,
    harvested,
    available,
    usable,
    clipped: ratings.clipped(available.power, usable.power),
    local_peak: if tracker.move.is_tracking {
      local_peak_at(taken, tracker.previous_voltage, tracker.voltage, tracker.settings.step)
    } else {
      none
    },
    sweep_best: tracker.sweep_best(harvested),
    peak_at_any_voltage: conditions.peak_at_any_voltage,
    recheck: proof_only(tracker.recheck_voltage),
  }
}

pub fn Scenario.conditions(
  self,
  sky: Sky,
  tick: Int,
  with_peak_at_any_voltage: Bool,
) -> Conditions {
  claim result.are_for(self, sky, tick, with_peak_at_any_voltage)
  claim before Field.lights(_, _, time) { time == @tick_length * tick }

  time = @tick_length * tick
  Solution { lights, strings, curve } = solve(@field, sky, time, @settings.limits)
  mean_light = lights.sum(row => row.sum()) / F64(@field.rows * @field.modules_per_string)
  if not with_peak_at_any_voltage { return Conditions { time, mean_light, curve } }

  peak = peak_at_any_voltage(strings, curve)
  Conditions { time, mean_light, curve, peak_at_any_voltage: peak }
}

// A tick's curve, for claims. It's optional, since a proof reads a panic as none.
pub fn curve_at(field: Field, sky: Sky, time: Elapsed, limits: Limits) -> PowerCurve? {
  solve(field, sky, time, limits).curve
}

// A tick's strings, for claims. They're optional for the same reason.
fn strings_at(field: Field, sky: Sky, time: Elapsed) -> List<StringCurve>? {
  field.solve_strings(field.lights(sky, time))
}

data Solution { lights: List<List<Irradiance>>, strings: List<StringCurve>, curve: PowerCurve }

// `conditions` and `curve_at` share this call, so that a proof can see that they agree.
fn solve(field: Field, sky: Sky, time: Elapsed, limits: Limits) -> Solution {
  lights = field.lights(sky, time)
  strings = field.solve_strings(lights)
  curve = combine(strings, limits)
  Solution { lights, strings, curve }
}

// Solving the strings takes nearly all the time, so the cores share this many ticks at once.
pub const batch_size = 64

// A run in progress, which gives each tick's sample in turn.
pub type Run {
  pub readonly scenario: Scenario,
  pub readonly sky: Sky,
  pub readonly with_peak_at_any_voltage: Bool,
  pub readonly tracker: Tracker,  // during the next tick
  batch_start: Size = 0,
  batch: List<Conditions> = [],  // for the ticks from `batch_start` on
  previous: ProofOnly<Sample?>,  // the latest sample
}
  claim @tracker.settings == @scenario.settings
  claim @batch_start <= @tracker.tick <= @batch_start + @batch.size <= @scenario.ticks
  claim every at, conditions in @batch {
    conditions.are_for(@scenario, @sky, @batch_start + at, @with_peak_at_any_voltage)
  }

  claim account.of(@scenario, @sky, @tracker.tick) is some(now) and identical(@tracker, now.tracker)
  claim moves_at_most_a_step(@scenario.settings, @previous, @tracker.move, @tracker.voltage)
  claim rechecks_where_it_was(
    @scenario.settings, @tracker.tick, @previous, @tracker.recheck_voltage,
  )

// Finding each tick's peak at any voltage takes time, so it's only done on request.
pub fn Run.new(scenario: Scenario, with_peak_at_any_voltage: Bool = false) -> Run {
  claim identical(result.scenario, scenario) and identical(result.sky, Sky(scenario.weather))
  claim result.with_peak_at_any_voltage == with_peak_at_any_voltage
  claim result.tracker.tick == 0 and result.previous is none

  Run {
    scenario,
    sky: Sky(scenario.weather),
    with_peak_at_any_voltage,
    tracker: Tracker(scenario.settings),
    previous: proof_only(none),
  }
}

pub fn Run.is_over(self) -> Bool {
  claim result == (@tracker.tick == @scenario.ticks)

  @tracker.tick >= @scenario.ticks
}

// Runs one tick.
pub fn Run.next_sample(edit self) -> Sample {
  require not @is_over()

  spec settings = old @scenario.settings
  spec tick = old @tracker.tick
  claim identical(@scenario, old @scenario) and identical(@sky, old @sky)
  claim @with_peak_at_any_voltage == old @with_peak_at_any_voltage
  claim (result.peak_at_any_voltage is not none) == @with_peak_at_any_voltage
  claim @tracker.tick == tick + 1 and identical(@previous, result)

  // These rules are in run_rules.stet, apart from three that belong to other modules.
  claim comes_in_order(@scenario, tick, result)
  claim stays_within_limits(settings, result)
  claim moves_at_most_a_step(settings, old @previous, result.move, result.voltage)
  claim settings.is_on_schedule(tick, result.recheck, result.move, result.voltage)
  claim rechecks_where_it_was(settings, tick, old @previous, result.recheck)
  claim @scenario.ratings.allows(result.voltage, result.harvested)
  claim has_its_curves_powers(@scenario, @sky, result)
  claim is_right_at_any_voltage(@scenario.field, @sky, result.time, result.peak_at_any_voltage)
  claim account.adds(@scenario, @sky, tick, result)
  claim before Tracker.advance(_, power) { measures_the_harvest(power) }

  if @tracker.tick == @batch_start + @batch.size { @solve_next_batch() }
  sample = Sample(@batch[@tracker.tick - @batch_start], @tracker, @scenario.ratings)
  spec before = @tracker
  @tracker.advance(sample.harvested)
  prove before.advanced(sample.harvested) is some(next) and identical(next, @tracker)
  @previous = proof_only(sample)
  sample
}

fn Run.solve_next_batch(edit self) {
  claim @batch_start == @tracker.tick
    and @batch.size == min(batch_size, @scenario.ticks - @batch_start)

  @batch.clear()  // Otherwise two batches would be in memory at once.
  @batch_start = @tracker.tick
  @batch = parallel.filled_by(min(batch_size, @scenario.ticks - @batch_start), at => {
    @scenario.conditions(@sky, @batch_start + at, @with_peak_at_any_voltage)
  })
}
