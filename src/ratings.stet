// The most power and current that the inverter takes, on its DC side.
import ./units { Power, Voltage, Watts }

pub type PowerRating = Int where 1 <= it <= 1_000_000_000  // in watts
pub type Amps = Decimal(1)
pub type CurrentRating = Amps where 0.1 <= it <= 1_000_000

// A rating that's absent limits nothing.
pub data Ratings { max_power: PowerRating? = none, max_current: CurrentRating? = none }

pub fn Ratings.has_any(self) -> Bool { @max_power is not none or @max_current is not none }

// Whether the power is within both ratings at this voltage.
pub spec fn Ratings.allows(self, voltage: Voltage, power: Power) -> Bool {
  (if @max_power is some(watts) { power.units <= watts * 1000 })
    and (if @max_current is some(amps) { power.units * 100 <= voltage.units * amps.units * 1000 })
}

// What the inverter takes at a voltage where the field would give `offered`.
pub fn Ratings.intake(self, voltage: Voltage, offered: Power) -> Power {
  claim result <= offered and @allows(voltage, result)
  claim every more: Power {
    if result < more <= offered { not @allows(voltage, more) }
  }

  var taken = offered
  if @max_power is some(watts) { taken = min(taken, Watts(watts)) }

  // A tenth of a volt at a tenth of an ampere is 10 mW.
  if @max_current is some(amps) {
    taken = min(taken, Watts.units(voltage.units * amps.units * 10))
  }

  taken
}

// What a tick's available power has over its usable power.
pub data Clipped { by_power: Power, by_current: Power }

pub fn Ratings.clipped(self, available: Power, usable: Power) -> Clipped {
  require usable <= available
  claim usable + result.by_power + result.by_current == available
  claim if @max_power is some(watts) and usable.units == watts * 1000 {
    result.by_current == 0
  } else {
    result.by_power == 0
  }

  if @max_power is some(watts) and usable == Watts(watts) {
    Clipped { by_power: available - usable, by_current: 0 }
  } else {
    Clipped { by_power: 0, by_current: available - usable }
  }
}
