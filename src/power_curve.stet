// The power that a field gives at each voltage that the inverter can hold, at one moment.
import ./ratings { Ratings }
import ./units { Limits, Power, Voltage, VoltageStep, Volts }

pub data OperatingPoint { voltage: Voltage, power: Power }

pub type PowerCurve { pub readonly limits: Limits, powers: List<Power> }
  claim @powers.size == @limits.high.units - @limits.low.units + 1

// `powers` has an item for each of `limits.voltages()`.
pub fn PowerCurve.new(limits: Limits, take powers: List<Power>) -> PowerCurve {
  require powers.size == limits.high.units - limits.low.units + 1
  claim result.limits == limits
  claim every at, power in old powers { result.power_at(limits.low + Volts.units(at)) == power }

  PowerCurve { limits, powers }
}

pub fn PowerCurve.power_at(self, voltage: Voltage) -> Power {
  require @limits.has(voltage)

  @powers[voltage.units - @limits.low.units]
}

// What an inverter with these ratings takes at each voltage.
pub fn PowerCurve.taken_by(self, ratings: Ratings) -> PowerCurve {
  claim result.limits == @limits
  claim every voltage: Voltage {
    if @limits.has(voltage) {
      result.power_at(voltage) == ratings.intake(voltage, @power_at(voltage))
    }
  }

  PowerCurve(
    @limits,
    List.filled_by(@powers.size, at => ratings.intake(@limits.low + Volts.units(at), @powers[at])),
  )
}

// Whether the point is on the curve and in the range, and nothing in the range is higher.
pub spec fn PowerCurve.is_highest(self, point: OperatingPoint, range: Limits) -> Bool {
  range.has(point.voltage)
    and @limits.has(point.voltage)
    and point.power == @power_at(point.voltage)
    and every voltage: Voltage {
      if range.has(voltage) and @limits.has(voltage) { @power_at(voltage) <= point.power }
    }
}

fn PowerCurve.highest_in(self, range: Limits) -> OperatingPoint {
  require @limits.has(range.low), @limits.has(range.high)
  claim @is_highest(result, range)
  claim every lower: Voltage {
    if range.low <= lower < result.voltage { @power_at(lower) < result.power }
  }

  first = range.low.units - @limits.low.units
  last = range.high.units - @limits.low.units
  var best = first
  for at in first..last + 1 {
    if @powers[at] > @powers[best] { best = at }
  }

  OperatingPoint { voltage: @limits.low + Volts.units(best), power: @powers[best] }
}

pub fn PowerCurve.global_peak(self) -> OperatingPoint {
  claim @is_highest(result, @limits)
  claim every lower: Voltage {
    if @limits.low <= lower < result.voltage { @power_at(lower) < result.power }
  }

  @highest_in(@limits)
}

// Whether there's a valley between the point and every higher one. Level ground isn't a valley:
// powers are rounded, so a gentle slope looks like a staircase.
pub spec fn PowerCurve.is_peak(self, point: OperatingPoint) -> Bool {
  @limits.has(point.voltage) and point.power == @power_at(point.voltage) and every higher: Voltage {
    if @limits.has(higher) and @power_at(higher) > point.power {
      any valley: Voltage {
        min(higher, point.voltage) < valley < max(higher, point.voltage)
          and @power_at(valley) < point.power
      }
    }
  }
}

// Whether the power never falls on the way from one voltage to the other.
spec fn PowerCurve.is_uphill(self, from: Voltage, to: Voltage) -> Bool {
  start = from.units - @limits.low.units
  end = to.units - @limits.low.units
  @limits.has(from)
    and @limits.has(to)
    and every at in start..end { @powers[at] <= @powers[at + 1] }
    and every at in end..start { @powers[at] >= @powers[at + 1] }
}

// The highest point that can be reached from `voltage` without going downhill.
fn PowerCurve.hilltop(self, voltage: Voltage) -> OperatingPoint {
  require @limits.has(voltage)
  claim @is_peak(result) and @is_uphill(voltage, result.voltage)
  claim result.power >= @power_at(voltage)
  claim every other: Voltage {
    if @is_uphill(voltage, other) { @power_at(other) <= result.power }
  }

  start = voltage.units - @limits.low.units
  var first = start, last = start
  while first > 0 and @powers[first - 1] >= @powers[first] { first -= 1 }
  while last < @powers.size - 1 and @powers[last + 1] >= @powers[last] { last += 1 }
  @highest_in(Limits {
    low: @limits.low + Volts.units(first),
    high: @limits.low + Volts.units(last),
  })
}

// The two ends of a tracker's latest step. In steady light, they decide all its later moves.
pub data Leg { from: Voltage, to: Voltage }

// The step that a tracker takes next in steady light. It goes on if it gained, and otherwise turns
// back, as it does at a limit. Where there's no power, it goes down.
pub fn PowerCurve.next_leg(self, leg: Leg, step: VoltageStep) -> Leg {
  require @limits.has(leg.from), @limits.has(leg.to)
  claim result.from == leg.to and @limits.has(result.to)

  power = @power_at(leg.to)
  goes_up = if leg.to == @limits.low {
    true
  } else if leg.to == @limits.high or power == 0 {
    false
  } else {
    (leg.to > leg.from) == (power > @power_at(leg.from))
  }

  reach = @limits.around(leg.to, step)
  Leg { from: leg.to, to: if goes_up { reach.high } else { reach.low } }
}

// The tracker's latest step, once it has made this many more moves in steady light.
spec fn PowerCurve.leg_after(self, start: Leg, step: VoltageStep, moves: Int) -> Leg {
  decreases moves

  if moves <= 0 { return start }
  leg = @leg_after(start, step, moves - 1)
  if @limits.has(leg.from) and @limits.has(leg.to) { @next_leg(leg, step) } else { leg }
}

// Whether `voltage` gives more power than `other`, or as much and is no higher.
spec fn PowerCurve.is_as_good(self, voltage: Voltage, other: Voltage) -> Bool {
  @limits.has(voltage)
    and @limits.has(other)
    and (@power_at(voltage) > @power_at(other)
      or (@power_at(voltage) == @power_at(other) and voltage <= other))
}

// Whether `best` is the best voltage that the tracker is at from move `first` up to move `end`.
spec fn PowerCurve.is_best_between(
  self,
  start: Leg,
  step: VoltageStep,
  first: Int,
  end: Int,
  best: Voltage,
) -> Bool {
  (any moves in first..end { @leg_after(start, step, moves).to == best })
    and every moves in first..end { @is_as_good(best, @leg_after(start, step, moves).to) }
}

// Whether the tracker comes back to a step that it has taken before, so that it repeats that lap
// for ever, and `center` is the best voltage of the lap.
spec fn PowerCurve.ends_up_circling(self, start: Leg, step: VoltageStep, center: Voltage) -> Bool {
  any first: Int {
    any end: Int {
      0 <= first < end
        and @leg_after(start, step, first) == @leg_after(start, step, end)
        and @is_best_between(start, step, first, end, center)
    }
  }
}

// The voltage that a tracker would come to circle if the light stayed as it is. It only measures
// where it lands, so it misses any higher ground between its steps. A step that a limit cuts short
// shifts all the later ones, so this follows the moves until they repeat, by Brent's method.
fn PowerCurve.settle(self, start: Leg, step: VoltageStep) -> Voltage {
  require @limits.has(start.from), @limits.has(start.to)
  claim @limits.has(result) and @ends_up_circling(start, step, result)
  claim if @circles(start.to, start.from, step) { result == start.to }
  claim if @circles(start.from, start.to, step) { result == start.from }

  spec center = if @power_at(start.to) > @power_at(start.from) { start.to } else { start.from }
  spec is_circling = @is_around(center, start, step)

  // Steps that all gain can't make a lap, so a long climb needs no search for one.
  var leg = @next_leg(start, step), moves = 1
  is_going_up = leg.to > leg.from
  if @power_at(leg.to) > @power_at(leg.from) {
    loop {
      invariant moves > 0 and leg == @leg_after(start, step, moves)
      invariant @power_at(leg.to) > @power_at(leg.from) and is_going_up == (leg.to > leg.from)
      invariant if is_circling { @is_around(center, leg, step) }

      reach = @limits.around(leg.to, step)
      next = if is_going_up { reach.high } else { reach.low }
      if @power_at(next) <= @power_at(leg.to) { break }
      leg = Leg { from: leg.to, to: next }
      moves += 1
    }
  }

  var lap_start = leg, first = moves, best = leg.to, longest_lap = 1
  loop {
    invariant 0 <= first <= moves
    invariant leg == @leg_after(start, step, moves) and lap_start == @leg_after(start, step, first)
    invariant @is_best_between(start, step, first, moves + 1, best)
    invariant @is_as_good(best, leg.to) and @is_as_good(best, lap_start.to)
    invariant if is_circling {
      @is_around(center, leg, step) and (best == center or @circles(center, best, step))
    }

    leg = @next_leg(leg, step)
    moves += 1
    prove leg == @leg_after(start, step, moves)
    if leg == lap_start { return best }

    if moves - first == longest_lap {
      longest_lap *= 2
      lap_start = leg
      first = moves
      best = leg.to
    } else if @power_at(leg.to) > @power_at(best)
        or (@power_at(leg.to) == @power_at(best) and leg.to < best) {
      best = leg.to
    }
  }
}

// Whether the step is to or from `center`, and is part of circling it.
spec fn PowerCurve.is_around(self, center: Voltage, leg: Leg, step: VoltageStep) -> Bool {
  (leg.to == center and @circles(center, leg.from, step))
    or (leg.from == center and @circles(center, leg.to, step))
}

// Whether a move between `center` and `side` is part of circling `center`: a step either way from
// there loses power, and the next step leads back. At a limit, there's only one way.
spec fn PowerCurve.circles(self, center: Voltage, side: Voltage, step: VoltageStep) -> Bool {
  below = max(center - step, @limits.low)
  above = min(center + step, @limits.high)
  @limits.has(center)
    and (below == center
      or (@power_at(below) < @power_at(center)
        and min(below + step, @limits.high) == center
        and (@power_at(below) > 0 or below == @limits.low)))
    and (above == center
      or (@power_at(above) < @power_at(center) and max(above - step, @limits.low) == center))
    and side != center
    and (side == below or side == above)
}

// The local peak that holds a tracker that has just stepped from `previous` to `voltage`. That's
// the top of the hill where it would settle, or none if that's within 1% of the global peak's
// power. A circling tracker may step off its hill and back, so its voltage alone doesn't tell.
pub fn PowerCurve.local_peak_at(
  self,
  previous: Voltage,
  voltage: Voltage,
  step: VoltageStep,
) -> OperatingPoint? {
  require @limits.has(previous), @limits.has(voltage)
  claim if result is some(peak) { @is_peak(peak) }

  // The tracker is never blamed unless the curve has clearly more to give somewhere else.
  claim if result is some(peak) {
    any other: Voltage {
      @limits.has(other) and peak.power * 100 < @power_at(other) * 99
    }
  }

  // A circling tracker is judged by the hill that it circles on, whichever way it has just stepped.
  claim every center: Voltage {
    if (center == voltage and @circles(center, previous, step))
        or (center == previous and @circles(center, voltage, step)) {
      top = @hilltop(center)
      result == if top.power * 100 < @global_peak().power * 99 { top } else { none }
    }
  }

  // One that's still climbing is judged by the hill where it would settle, however far away.
  claim if @power_at(previous) == 0 and @power_at(voltage) == 0 {
    result is none
  } else {
    start = Leg { from: previous, to: voltage }
    end = @settle(start, step)
    @ends_up_circling(start, step, end)
      and result
        == if @power_at(end) > 0 and @hilltop(end).power * 100 < @global_peak().power * 99 {
          @hilltop(end)
        } else {
          none
        }
  }

  // Past open circuit the curve is flat at zero, which isn't on any hill, and isn't a climb.
  if @power_at(previous) == 0 and @power_at(voltage) == 0 { return none }
  settled = @settle(Leg { from: previous, to: voltage }, step)
  if @power_at(settled) == 0 { return none }

  top = @hilltop(settled)
  if top.power * 100 < @global_peak().power * 99 { top } else { none }
}
