// The power that a field gives at each voltage that the inverter can hold, at one moment.
import ./units { Limits, Power, Voltage, VoltageStep, Volts }

pub data OperatingPoint { voltage: Voltage, power: Power }

pub type PowerCurve { pub readonly limits: Limits, powers: List<Power> }
  claim @powers.size == @limits.high.units - @limits.low.units + 1

// `powers` has an item for each of `limits.voltages()`.
pub fn PowerCurve.new(limits: Limits, take powers: List<Power>) -> PowerCurve {
  require powers.size == limits.high.units - limits.low.units + 1
  claim result.limits == limits
  claim every at, power in old powers { result.power_at(limits.low + Volts.units(at)) == power }

  PowerCurve { limits, powers }
}

pub fn PowerCurve.power_at(self, voltage: Voltage) -> Power {
  require @limits.has(voltage)

  @powers[voltage.units - @limits.low.units]
}

// Whether the point is on the curve and in the range, and nothing in the range is higher.
pub spec fn PowerCurve.is_highest(self, point: OperatingPoint, range: Limits) -> Bool {
  range.has(point.voltage)
    and @limits.has(point.voltage)
    and point.power == @power_at(point.voltage)
    and every voltage: Voltage {
      if range.has(voltage) and @limits.has(voltage) { @power_at(voltage) <= point.power }
    }
}

fn PowerCurve.highest_in(self, range: Limits) -> OperatingPoint {
  require @limits.has(range.low), @limits.has(range.high)
  claim @is_highest(result, range)

  first = range.low.units - @limits.low.units
  last = range.high.units - @limits.low.units
  var best = first
  for at in first..last + 1 {
    if @powers[at] > @powers[best] { best = at }
  }

  OperatingPoint { voltage: @limits.low + Volts.units(best), power: @powers[best] }
}

pub fn PowerCurve.global_peak(self) -> OperatingPoint {
  claim @is_highest(result, @limits)

  @highest_in(@limits)
}

// A peak has no higher ground within one step. A tracker would walk over any smaller ripple.
pub spec fn PowerCurve.is_peak(self, point: OperatingPoint, step: VoltageStep) -> Bool {
  @limits.has(point.voltage) and @is_highest(point, @limits.around(point.voltage, step))
}

// Whether there's a valley between the point and every higher one. Level ground isn't a valley:
// powers are rounded, so a gentle slope looks like a staircase.
pub spec fn PowerCurve.is_hilltop(self, point: OperatingPoint) -> Bool {
  @limits.has(point.voltage) and point.power == @power_at(point.voltage) and every higher: Voltage {
    if @limits.has(higher) and @power_at(higher) > point.power {
      any valley: Voltage {
        min(higher, point.voltage) < valley < max(higher, point.voltage)
          and @power_at(valley) < point.power
      }
    }
  }
}

// Whether the power never falls on the way from one voltage to the other.
spec fn PowerCurve.is_uphill(self, from: Voltage, to: Voltage) -> Bool {
  start = from.units - @limits.low.units
  end = to.units - @limits.low.units
  @limits.has(from)
    and @limits.has(to)
    and every at in start..end { @powers[at] <= @powers[at + 1] }
    and every at in end..start { @powers[at] >= @powers[at + 1] }
}

// The highest point that can be reached from `voltage` without going downhill.
fn PowerCurve.hilltop(self, voltage: Voltage) -> OperatingPoint {
  require @limits.has(voltage)
  claim @is_hilltop(result) and @is_uphill(voltage, result.voltage)
  claim result.power >= @power_at(voltage)
  claim every other: Voltage {
    if @is_uphill(voltage, other) { @power_at(other) <= result.power }
  }

  start = voltage.units - @limits.low.units
  var first = start, last = start
  while first > 0 and @powers[first - 1] >= @powers[first] { first -= 1 }
  while last < @powers.size - 1 and @powers[last + 1] >= @powers[last] { last += 1 }
  @highest_in(Limits {
    low: @limits.low + Volts.units(first),
    high: @limits.low + Volts.units(last),
  })
}

// The peak that's reached from `voltage` by only going uphill, or across a dip within one step.
fn PowerCurve.climb(self, voltage: Voltage, step: VoltageStep) -> OperatingPoint {
  require @limits.has(voltage)
  claim @is_peak(result, step) and @is_hilltop(result) and result.power >= @power_at(voltage)
  claim every start: OperatingPoint {
    if start.voltage == voltage
        and @is_peak(start, step)
        and @hilltop(voltage).power == start.power {
      result == start
    }
  }

  var top = OperatingPoint { voltage, power: @power_at(voltage) }
  loop {
    var next = @highest_in(@limits.around(top.voltage, step))
    if next.power == top.power { next = @hilltop(top.voltage) }
    if next.power == top.power { return top }
    top = next
  }
}

// The local peak that holds a tracker at `voltage`, or none if climbing would take it to within 1%
// of the global peak's power. In changing light a tracker wanders around its peak, so this asks
// which hill it's on, and not how near it is to the top.
pub fn PowerCurve.local_peak_at(self, voltage: Voltage, step: VoltageStep) -> OperatingPoint? {
  require @limits.has(voltage)
  claim if result is some(peak) { @is_peak(peak, step) and peak.power >= @power_at(voltage) }

  // The tracker is never blamed unless the curve has clearly more to give, beyond a valley.
  claim if result is some(peak) { @is_hilltop(peak) }
  claim if result is some(peak) {
    any other: Voltage {
      @limits.has(other) and peak.power * 100 < @power_at(other) * 99
    }
  }

  // A tracker that's on top of such a peak is never overlooked.
  claim every here: OperatingPoint {
    every other: Voltage {
      if here.voltage == voltage
          and @is_peak(here, step)
          and @hilltop(voltage).power == here.power
          and @limits.has(other)
          and 0 < here.power * 100 < @power_at(other) * 99 {
        result == here
      }
    }
  }

  // Past open circuit the curve is flat at zero, which isn't on any hill.
  if @highest_in(@limits.around(voltage, step)).power == 0 { return none }

  top = @climb(voltage, step)
  if top.power * 100 < @global_peak().power * 99 { top } else { none }
}
