// The inverter's side of the simulation counts in exact decimals, so that no rounding can take a
// command past a limit, or a harvest past what was available.

pub type Volts = Decimal(1)
pub type Voltage = Volts where 0 <= it <= 10_000
pub type VoltageStep = Volts where 0.1 <= it <= 10_000

// The upper bound is more than the largest field could give at the highest voltage.
pub type Watts = Decimal(3)
pub type Power = Watts where 0 <= it <= 1_000_000_000_000

pub type Seconds = Decimal(3)

pub fn seconds(time: Duration) -> Seconds { Seconds.units(time.ms()) }

// The voltages that the inverter can hold, including both ends.
pub data Limits { low: Voltage, high: Voltage } where low <= high

pub const widest_limits = Limits { low: 0, high: 10_000 }

pub fn Limits.has(self, voltage: Volts) -> Bool { @low <= voltage <= @high }

// Every voltage within the limits, in rising order.
pub fn Limits.voltages(self) -> List<Volts> {
  claim result.size == @high.units - @low.units + 1
  claim every at, voltage in result { voltage.units == @low.units + at }

  List.filled_by(@high.units - @low.units + 1, at => @low + Volts.units(at))
}

// The part of the limits that's within `reach` of a voltage.
pub fn Limits.around(self, voltage: Voltage, reach: Volts) -> Limits {
  require @has(voltage), reach >= 0
  claim every other: Voltage {
    result.has(other) == (@low <= other <= @high and -reach <= other - voltage <= reach)
  }

  Limits { low: voltage - min(reach, voltage - @low), high: voltage + min(reach, @high - voltage) }
}
