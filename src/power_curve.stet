// The power that a field gives at each voltage that the inverter can hold, at one moment.
import ./units { Limits, Power, Voltage, VoltageStep, Volts }

pub data OperatingPoint { voltage: Voltage, power: Power }

pub type PowerCurve { pub readonly limits: Limits, powers: List<Power> }
  claim @powers.size == @limits.high.units - @limits.low.units + 1

// `powers` has an item for each of `limits.voltages()`.
pub fn PowerCurve.new(limits: Limits, take powers: List<Power>) -> PowerCurve {
  require powers.size == limits.high.units - limits.low.units + 1
  claim result.limits == limits
  claim every at, power in old powers { result.power_at(limits.low + Volts.units(at)) == power }

  PowerCurve { limits, powers }
}

pub fn PowerCurve.power_at(self, voltage: Voltage) -> Power {
  require @limits.has(voltage)

  @powers[voltage.units - @limits.low.units]
}

// Whether the point is on the curve and in the range, and nothing in the range is higher.
pub spec fn PowerCurve.is_highest(self, point: OperatingPoint, range: Limits) -> Bool {
  range.has(point.voltage)
    and @limits.has(point.voltage)
    and point.power == @power_at(point.voltage)
    and every voltage: Voltage {
      if range.has(voltage) and @limits.has(voltage) { @power_at(voltage) <= point.power }
    }
}

fn PowerCurve.highest_in(self, range: Limits) -> OperatingPoint {
  require @limits.has(range.low), @limits.has(range.high)
  claim @is_highest(result, range)
  claim every lower: Voltage {
    if range.low <= lower < result.voltage { @power_at(lower) < result.power }
  }

  first = range.low.units - @limits.low.units
  last = range.high.units - @limits.low.units
  var best = first
  for at in first..last + 1 {
    if @powers[at] > @powers[best] { best = at }
  }

  OperatingPoint { voltage: @limits.low + Volts.units(best), power: @powers[best] }
}

pub fn PowerCurve.global_peak(self) -> OperatingPoint {
  claim @is_highest(result, @limits)
  claim every lower: Voltage {
    if @limits.low <= lower < result.voltage { @power_at(lower) < result.power }
  }

  @highest_in(@limits)
}

// Whether there's a valley between the point and every higher one. Level ground isn't a valley:
// powers are rounded, so a gentle slope looks like a staircase.
pub spec fn PowerCurve.is_peak(self, point: OperatingPoint) -> Bool {
  @limits.has(point.voltage) and point.power == @power_at(point.voltage) and every higher: Voltage {
    if @limits.has(higher) and @power_at(higher) > point.power {
      any valley: Voltage {
        min(higher, point.voltage) < valley < max(higher, point.voltage)
          and @power_at(valley) < point.power
      }
    }
  }
}

// Whether the power never falls on the way from one voltage to the other.
spec fn PowerCurve.is_uphill(self, from: Voltage, to: Voltage) -> Bool {
  start = from.units - @limits.low.units
  end = to.units - @limits.low.units
  @limits.has(from)
    and @limits.has(to)
    and every at in start..end { @powers[at] <= @powers[at + 1] }
    and every at in end..start { @powers[at] >= @powers[at + 1] }
}

// The highest point that can be reached from `voltage` without going downhill.
fn PowerCurve.hilltop(self, voltage: Voltage) -> OperatingPoint {
  require @limits.has(voltage)
  claim @is_peak(result) and @is_uphill(voltage, result.voltage)
  claim result.power >= @power_at(voltage)
  claim every other: Voltage {
    if @is_uphill(voltage, other) { @power_at(other) <= result.power }
  }

  start = voltage.units - @limits.low.units
  var first = start, last = start
  while first > 0 and @powers[first - 1] >= @powers[first] { first -= 1 }
  while last < @powers.size - 1 and @powers[last + 1] >= @powers[last] { last += 1 }
  @highest_in(Limits {
    low: @limits.low + Volts.units(first),
    high: @limits.low + Volts.units(last),
  })
}

// Where steps that all go one way from `voltage` stop gaining power, however many that takes.
spec fn PowerCurve.end_of_climb(self, voltage: Voltage, step: Volts) -> Voltage {
  decreases if step > 0 {
    @limits.high.units - voltage.units
  } else {
    voltage.units - @limits.low.units
  }

  if not @limits.has(voltage) { return voltage }
  next = max(@limits.low, min(voltage + step, @limits.high))
  if @power_at(next) > @power_at(voltage) { @end_of_climb(next, step) } else { voltage }
}

// A tracker goes on if its last step gained, turns back if it lost, and stays if it did neither.
spec fn PowerCurve.destination(
  self,
  previous: Voltage,
  voltage: Voltage,
  step: VoltageStep,
) -> Voltage {
  onward: Volts = if voltage > previous { step } else { -step }
  if not (@limits.has(previous) and @limits.has(voltage)) {
    voltage
  } else if @power_at(voltage) > @power_at(previous) {
    @end_of_climb(voltage, onward)
  } else if @power_at(voltage) < @power_at(previous) {
    @end_of_climb(previous, -onward)
  } else {
    min(previous, voltage)
  }
}

// The voltage that a tracker would come to circle if the light stayed as it is, when it has just
// stepped from `previous` to `voltage`. It goes on the way that the power rose, while each step
// gains. It only measures where it lands, so it misses any higher ground between its steps.
fn PowerCurve.settle(self, previous: Voltage, voltage: Voltage, step: VoltageStep) -> Voltage {
  require @limits.has(previous), @limits.has(voltage)
  claim @limits.has(result) and @power_at(result) >= @power_at(voltage)
  claim result == @destination(previous, voltage, step)
  claim if @circles(voltage, previous, step) { result == voltage }
  claim if @circles(previous, voltage, step) { result == previous }

  // With no gain either way, it only goes back and forth.
  if @power_at(previous) == @power_at(voltage) { return min(previous, voltage) }

  var best = if @power_at(voltage) > @power_at(previous) { voltage } else { previous }
  is_going_up = best == max(previous, voltage)
  loop {
    invariant @end_of_climb(best, if is_going_up { step } else { -step })
      == @destination(previous, voltage, step)

    reach = @limits.around(best, step)
    next = if is_going_up { reach.high } else { reach.low }
    if @power_at(next) <= @power_at(best) { return best }
    best = next
  }
}

// Whether a move between `center` and `side` is part of circling `center`: a step either way from
// there loses power, or is stopped by a limit.
spec fn PowerCurve.circles(self, center: Voltage, side: Voltage, step: VoltageStep) -> Bool {
  below = max(center - step, @limits.low)
  above = min(center + step, @limits.high)
  @limits.has(center)
    and (below == center or @power_at(below) < @power_at(center))
    and (above == center or @power_at(above) < @power_at(center))
    and side != center
    and (side == below or side == above)
}

// The local peak that holds a tracker that has just stepped from `previous` to `voltage`. That's
// the top of the hill where it would settle, or none if that's within 1% of the global peak's
// power. A circling tracker may step off its hill and back, so its voltage alone doesn't tell.
pub fn PowerCurve.local_peak_at(
  self,
  previous: Voltage,
  voltage: Voltage,
  step: VoltageStep,
) -> OperatingPoint? {
  require @limits.has(previous), @limits.has(voltage)
  claim if result is some(peak) { @is_peak(peak) and peak.power >= @power_at(voltage) }

  // The tracker is never blamed unless the curve has clearly more to give somewhere else.
  claim if result is some(peak) {
    any other: Voltage {
      @limits.has(other) and peak.power * 100 < @power_at(other) * 99
    }
  }

  // A circling tracker is judged by the hill that it circles on, whichever way it has just stepped.
  claim every center: Voltage {
    if (center == voltage and @circles(center, previous, step))
        or (center == previous and @circles(center, voltage, step)) {
      top = @hilltop(center)
      result == if top.power * 100 < @global_peak().power * 99 { top } else { none }
    }
  }

  // One that's still climbing is judged by the hill where it would settle, however far away.
  spec end = @destination(previous, voltage, step)
  claim @limits.has(end)
    and result
      == if @power_at(end) > 0 and @hilltop(end).power * 100 < @global_peak().power * 99 {
        @hilltop(end)
      } else {
        none
      }

  settled = @settle(previous, voltage, step)

  // Past open circuit the curve is flat at zero, which isn't on any hill.
  if @power_at(settled) == 0 { return none }

  top = @hilltop(settled)
  if top.power * 100 < @global_peak().power * 99 { top } else { none }
}
