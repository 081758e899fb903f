// The power that a field gives at each voltage that the inverter can hold, at one moment.
import ./units { Limits, Power, Voltage, Volts }

pub data OperatingPoint { voltage: Voltage, power: Power }

pub type PowerCurve { pub readonly limits: Limits, powers: List<Power> }
  claim @powers.size == @limits.high.units - @limits.low.units + 1

// `powers` has an item for each of `limits.voltages()`.
pub fn PowerCurve.new(limits: Limits, take powers: List<Power>) -> PowerCurve {
  require powers.size == limits.high.units - limits.low.units + 1
  claim result.limits == limits

  PowerCurve { limits, powers }
}

pub fn PowerCurve.power_at(self, voltage: Voltage) -> Power {
  require @limits.has(voltage)

  @powers[voltage.units - @limits.low.units]
}

// Whether the point is on the curve and in the range, and nothing in the range is higher.
pub spec fn PowerCurve.is_highest(self, point: OperatingPoint, range: Limits) -> Bool {
  range.has(point.voltage)
    and @limits.has(point.voltage)
    and point.power == @power_at(point.voltage)
    and every voltage: Voltage {
      if range.has(voltage) and @limits.has(voltage) { @power_at(voltage) <= point.power }
    }
}

fn PowerCurve.highest_in(self, range: Limits) -> OperatingPoint {
  require @limits.has(range.low), @limits.has(range.high)
  claim @is_highest(result, range)

  first = range.low.units - @limits.low.units
  last = range.high.units - @limits.low.units
  var best = first
  for at in first..last + 1 {
    invariant first <= best <= last
      and every before in first..at { @powers[before] <= @powers[best] }

    if @powers[at] > @powers[best] { best = at }
  }

  OperatingPoint { voltage: @limits.low + Volts.units(best), power: @powers[best] }
}

pub fn PowerCurve.global_peak(self) -> OperatingPoint {
  claim @is_highest(result, @limits)

  @highest_in(@limits)
}
