// The rules that each tick of a `Run` is proved to keep. README.md lists them by these names.
part of simulation

spec fn comes_in_order(scenario: Scenario, tick: Int, sample: Sample) -> Bool {
  sample.time == scenario.tick_length * tick
}

spec fn stays_within_limits(settings: Settings, sample: Sample) -> Bool {
  settings.limits.low <= sample.voltage <= settings.limits.high
}

spec fn moves_at_most_a_step(
  settings: Settings,
  previous: Sample?,
  move: Move,
  voltage: Voltage,
) -> Bool {
  move.is_sweeping
    or (previous is some(before) and -settings.step <= voltage - before.voltage <= settings.step)
}

// The first sweep has no recheck. With rechecks, each later one has the voltage of the tick before.
spec fn rechecks_where_it_was(
  settings: Settings,
  tick: Int,
  previous: Sample?,
  recheck: Voltage?,
) -> Bool {
  if tick == 0 { return recheck is none }
  before = previous else return false
  if settings.rechecks and tick % settings.sweep_interval == 0 {
    recheck == before.voltage
  } else {
    recheck == before.recheck
  }
}

// Its powers and its peaks are on that tick's curve, or on what the inverter takes from it.
spec fn has_its_curves_powers(scenario: Scenario, sky: Sky, sample: Sample) -> Bool {
  limits = scenario.settings.limits
  curve = curve_at(scenario.field, sky, sample.time, limits) else return false
  taken = curve.taken_by(scenario.ratings)
  curve.is_highest(sample.available, limits)
    and taken.is_highest(sample.usable, limits)
    and sample.clipped == scenario.ratings.clipped(sample.available.power, sample.usable.power)
    and sample.harvested == taken.power_at(sample.voltage)
    and if sample.local_peak is some(peak) { taken.is_peak(peak) }
}

// The peak at any voltage only depends on the field, the weather and the time.
spec fn is_right_at_any_voltage(
  field: Field,
  sky: Sky,
  time: Elapsed,
  found: OperatingPoint?,
) -> Bool {
  opaque

  if found is some(peak) {
    strings_at(field, sky, time) is some(strings) and is_peak_at_any_voltage(strings, peak)
  }
}

spec fn measures_the_harvest(power: Power) -> Bool {
  last Sample.new returned sample and power == sample.harvested
}

// Whether they're the conditions of that tick of the scenario.
spec fn Conditions.are_for(self, scenario: Scenario, sky: Sky, tick: Int, with_peak: Bool) -> Bool {
  @time == scenario.tick_length * tick
    and curve_at(scenario.field, sky, @time, scenario.settings.limits) == @curve
    and (@peak_at_any_voltage is not none) == with_peak
    and @peak_tops_the_curve()
    and is_right_at_any_voltage(scenario.field, sky, @time, @peak_at_any_voltage)
}
