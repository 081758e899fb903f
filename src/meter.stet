// Energy, added up exactly over some of a run's ticks.
import ./power_curve { OperatingPoint }
import ./simulation { Sample }
import ./units { Limits, Power }

// Milliwatts, summed over ticks of equal length.
pub type Energy = i128

pub type Meter {
  pub readonly ticks: Int = 0,
  pub readonly tracked_ticks: Size = 0,  // those outside the sweeps and their returns
  pub readonly available: Energy = 0,
  pub readonly harvested: Energy = 0,
  pub readonly clipped_by_power: Energy = 0,
  pub readonly clipped_by_current: Energy = 0,
}
  claim @harvested >= 0 and @clipped_by_power >= 0 and @clipped_by_current >= 0
  claim @harvested + @clipped_by_power + @clipped_by_current <= @available

pub fn Meter.new() -> Meter { Meter {} }

// Whether it has all that `before` had, and that tick too.
pub spec fn Meter.is_sum_of(self, before: Meter, sample: Sample) -> Bool {
  @ticks == before.ticks + 1
    and @tracked_ticks == before.tracked_ticks + (if sample.move.is_tracking { 1 } else { 0 })
    and @available == before.available + sample.available.power.units
    and @harvested == before.harvested + sample.harvested.units
    and @clipped_by_power == before.clipped_by_power + sample.clipped.by_power.units
    and @clipped_by_current == before.clipped_by_current + sample.clipped.by_current.units
}

pub fn Meter.add(edit self, sample: Sample) {
  claim @is_sum_of(old self, sample)

  @ticks += 1
  if sample.move.is_tracking { @tracked_ticks += 1 }
  @available += sample.available.power.units
  @harvested += sample.harvested.units
  @clipped_by_power += sample.clipped.by_power.units
  @clipped_by_current += sample.clipped.by_current.units
}

pub fn Meter.clipped(self) -> Energy { @clipped_by_power + @clipped_by_current }

// The usable energy that the tracker missed.
pub fn Meter.lost(self) -> Energy { @available - @clipped() - @harvested }

pub fn watt_hours(energy: Energy, tick_length: Duration) -> F64 {
  F64(energy) / 1000.0 * tick_length.float_seconds() / 3600.0
}

pub fn percent(part: Energy, whole: Energy) -> F64 {
  require whole > 0

  100.0 * F64(part) / F64(whole)
}

// The mean power, in watts, that gives this energy over the meter's ticks.
pub fn Meter.mean_watts(self, energy: Energy) -> F64 {
  require @ticks > 0

  F64(energy) / 1000.0 / F64(@ticks)
}

// The energy that the field could give at any voltage, divided up by the inverter's limits.
pub type LimitCost {
  pub readonly limits: Limits,
  pub readonly at_any_voltage: Energy = 0,
  pub readonly below: Energy = 0,
  pub readonly above: Energy = 0,
  pub readonly within: Energy = 0,
}
  claim @below + @above + @within == @at_any_voltage
  claim @below >= 0 and @above >= 0 and @within >= 0

pub fn LimitCost.new(limits: Limits) -> LimitCost { LimitCost { limits } }

// Adds a tick, by its available power and its peak at any voltage.
pub fn LimitCost.add(edit self, available: Power, peak: OperatingPoint) {
  proved require available <= peak.power
  claim @limits == old @limits and @within == old @within + available.units
  claim @at_any_voltage == old @at_any_voltage + peak.power.units
  claim if peak.voltage < @limits.low { @above == old @above } else { @below == old @below }

  lost = peak.power.units - available.units
  if peak.voltage < @limits.low { @below += lost } else { @above += lost }
  @within += available.units
  @at_any_voltage += peak.power.units
}
