// The power that a field gives at each voltage that the inverter can hold, at one moment, and
// the peaks of that curve.
import ./ratings { Ratings }
import ./units { Limits, Power, Voltage, Volts }

pub data OperatingPoint { voltage: Voltage, power: Power }

pub type PowerCurve { pub readonly limits: Limits, powers: List<Power> }
  claim @powers.size == @limits.high.units - @limits.low.units + 1

// `powers` has an item for each of `limits.voltages()`.
pub fn PowerCurve.new(limits: Limits, take powers: List<Power>) -> PowerCurve {
  require powers.size == limits.high.units - limits.low.units + 1
  claim result.limits == limits
  claim every at, power in old powers { result.power_at(limits.low + Volts.units(at)) == power }

  PowerCurve { limits, powers }
}

pub fn PowerCurve.power_at(self, voltage: Voltage) -> Power {
  require @limits.has(voltage)

  @powers[voltage.units - @limits.low.units]
}

// What an inverter with these ratings takes at each voltage.
pub fn PowerCurve.taken_by(self, ratings: Ratings) -> PowerCurve {
  claim result.limits == @limits
  claim every voltage: Voltage {
    if @limits.has(voltage) {
      result.power_at(voltage) == ratings.intake(voltage, @power_at(voltage))
    }
  }

  PowerCurve(
    @limits,
    List.filled_by(@powers.size, at => ratings.intake(@limits.low + Volts.units(at), @powers[at])),
  )
}

// Whether the point is on the curve and in the range, and nothing in the range is higher.
pub spec fn PowerCurve.is_highest(self, point: OperatingPoint, range: Limits) -> Bool {
  range.has(point.voltage)
    and @limits.has(point.voltage)
    and point.power == @power_at(point.voltage)
    and every voltage: Voltage {
      if range.has(voltage) and @limits.has(voltage) { @power_at(voltage) <= point.power }
    }
}

fn PowerCurve.highest_in(self, range: Limits) -> OperatingPoint {
  require @limits.has(range.low), @limits.has(range.high)
  claim @is_highest(result, range)
  claim every lower: Voltage {
    if range.low <= lower < result.voltage { @power_at(lower) < result.power }
  }

  first = range.low.units - @limits.low.units
  last = range.high.units - @limits.low.units
  var best = first
  for at in first..last + 1 {
    if @powers[at] > @powers[best] { best = at }
  }

  OperatingPoint { voltage: @limits.low + Volts.units(best), power: @powers[best] }
}

pub fn PowerCurve.global_peak(self) -> OperatingPoint {
  claim @is_highest(result, @limits)
  claim every lower: Voltage {
    if @limits.low <= lower < result.voltage { @power_at(lower) < result.power }
  }

  @highest_in(@limits)
}

// Whether there's a valley between the point and every higher one. Level ground isn't a valley:
// powers are rounded, so a gentle slope looks like a staircase.
pub spec fn PowerCurve.is_peak(self, point: OperatingPoint) -> Bool {
  @limits.has(point.voltage) and point.power == @power_at(point.voltage) and every higher: Voltage {
    if @limits.has(higher) and @power_at(higher) > point.power {
      any valley: Voltage {
        min(higher, point.voltage) < valley < max(higher, point.voltage)
          and @power_at(valley) < point.power
      }
    }
  }
}

// Whether the power never falls on the way from one voltage to the other.
pub spec fn PowerCurve.is_uphill(self, from: Voltage, to: Voltage) -> Bool {
  start = from.units - @limits.low.units
  end = to.units - @limits.low.units
  @limits.has(from)
    and @limits.has(to)
    and every at in start..end { @powers[at] <= @powers[at + 1] }
    and every at in end..start { @powers[at] >= @powers[at + 1] }
}

// The highest point that can be reached from `voltage` without going downhill.
pub fn PowerCurve.hilltop(self, voltage: Voltage) -> OperatingPoint {
  require @limits.has(voltage)
  claim @is_peak(result) and @is_uphill(voltage, result.voltage)
  claim result.power >= @power_at(voltage)
  claim every other: Voltage {
    if @is_uphill(voltage, other) { @power_at(other) <= result.power }
  }

  start = voltage.units - @limits.low.units
  var first = start, last = start
  while first > 0 and @powers[first - 1] >= @powers[first] { first -= 1 }
  while last < @powers.size - 1 and @powers[last + 1] >= @powers[last] { last += 1 }
  @highest_in(Limits {
    low: @limits.low + Volts.units(first),
    high: @limits.low + Volts.units(last),
  })
}
