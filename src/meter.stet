// Energy, added up exactly over some of a run's ticks.
import ./simulation { Sample }

// Milliwatts, summed over ticks of equal length.
pub type Energy = i128

pub type Meter {
  pub readonly ticks: Int = 0,
  pub readonly available: Energy = 0,
  pub readonly harvested: Energy = 0,
}
  claim 0 <= @harvested <= @available

pub fn Meter.new() -> Meter { Meter {} }

pub fn Meter.add(edit self, sample: Sample) {
  claim @ticks == old @ticks + 1
  claim @available == old @available + sample.available.power.units
  claim @harvested == old @harvested + sample.harvested.units

  @ticks += 1
  @available += sample.available.power.units
  @harvested += sample.harvested.units
}

pub fn Meter.lost(self) -> Energy { @available - @harvested }

pub fn watt_hours(energy: Energy, tick_length: Duration) -> F64 {
  F64(energy) / 1000.0 * tick_length.float_seconds() / 3600.0
}

// The mean power, in watts, that gives this energy over the meter's ticks.
pub fn Meter.mean_watts(self, energy: Energy) -> F64 {
  require @ticks > 0

  F64(energy) / 1000.0 / F64(@ticks)
}
