// Foresees where a tracker's moves would take it if the light stayed as it is.
import ./power_curve { PowerCurve }
import ./units { Voltage, VoltageStep }

// The two ends of a tracker's latest step. In steady light, they decide all its later moves.
pub data Leg { from: Voltage, to: Voltage }

// The step that a tracker takes next in steady light. It goes on if it gained, and otherwise turns
// back, as it does at a limit. Where there's no power, it goes down.
pub fn next_leg(curve: PowerCurve, leg: Leg, step: VoltageStep) -> Leg {
  require curve.limits.has(leg.from), curve.limits.has(leg.to)
  claim result.from == leg.to and curve.limits.has(result.to)

  power = curve.power_at(leg.to)
  goes_up = if leg.to == curve.limits.low {
    true
  } else if leg.to == curve.limits.high or power == 0 {
    false
  } else {
    (leg.to > leg.from) == (power > curve.power_at(leg.from))
  }

  reach = curve.limits.around(leg.to, step)
  Leg { from: leg.to, to: if goes_up { reach.high } else { reach.low } }
}

// The voltage that a tracker would come to circle if the light stayed as it is. It only measures
// where it lands, so it misses any higher ground between its steps. A step that a limit cuts short
// shifts all the later ones, so this follows the moves until they repeat.
pub fn settle(curve: PowerCurve, start: Leg, step: VoltageStep) -> Voltage {
  require curve.limits.has(start.from), curve.limits.has(start.to)
  claim curve.limits.has(result) and ends_up_circling(curve, start, step, result)
  claim if circles(curve, start.to, start.from, step) { result == start.to }
  claim if circles(curve, start.from, start.to, step) { result == start.from }

  best_of_lap(curve, proof_only(start), step, end_of_climb(curve, start, step))
}

// A tracker's latest step, and how many moves have been foreseen to get there.
data Progress { leg: Leg, moves: Int }

// Whether the tracker really gets there from `start`, and is still circling if it was then.
spec fn Progress.follows(self, curve: PowerCurve, start: Leg, step: VoltageStep) -> Bool {
  @moves > 0
    and curve.limits.has(@leg.from)
    and curve.limits.has(@leg.to)
    and @leg == leg_after(curve, start, step, @moves)
    and if circling_center(curve, start, step) is some(center) {
      is_around(curve, center, @leg, step)
    }
}

// Takes one step, and goes on for as long as every step gains power. This is only for speed: such
// steps can't make a lap, so a long climb needs no search for one.
fn end_of_climb(curve: PowerCurve, start: Leg, step: VoltageStep) -> Progress {
  require curve.limits.has(start.from), curve.limits.has(start.to)
  claim result.follows(curve, start, step)

  var now = Progress { leg: next_leg(curve, start, step), moves: 1 }
  if curve.power_at(now.leg.to) <= curve.power_at(now.leg.from) { return now }

  is_going_up = now.leg.to > now.leg.from
  loop {
    // After a gain the tracker goes on the same way, so this shortcut takes `next_leg`'s steps.
    invariant now.follows(curve, start, step)
    invariant curve.power_at(now.leg.to) > curve.power_at(now.leg.from)
    invariant is_going_up == (now.leg.to > now.leg.from)

    reach = curve.limits.around(now.leg.to, step)
    next = if is_going_up { reach.high } else { reach.low }
    if curve.power_at(next) <= curve.power_at(now.leg.to) { return now }
    now = Progress { leg: Leg { from: now.leg.to, to: next }, moves: now.moves + 1 }
  }
}

// The best voltage of the lap that the tracker comes to repeat. This is Brent's method: it marks a
// step and waits for that to come round again. If that takes too long, it marks the latest step,
// and waits twice as long.
fn best_of_lap(
  curve: PowerCurve,
  start: ProofOnly<Leg>,
  step: VoltageStep,
  from: Progress,
) -> Voltage {
  proved require from.follows(curve, start, step)
  claim curve.limits.has(result) and ends_up_circling(curve, start, step, result)
  claim if circling_center(curve, start, step) is some(center) { result == center }

  var now = from, mark = from, longest_wait = 1
  var best = from.leg.to  // since the mark
  loop {
    invariant now.follows(curve, start, step) and mark.follows(curve, start, step)
    invariant is_best_between(curve, start, step, mark.moves, now.moves + 1, best)
    invariant is_as_good(curve, best, now.leg.to) and is_as_good(curve, best, mark.leg.to)
    invariant if circling_center(curve, start, step) is some(center) {
      best == center or circles(curve, center, best, step)
    }

    now = Progress { leg: next_leg(curve, now.leg, step), moves: now.moves + 1 }
    prove now.leg == leg_after(curve, start, step, now.moves)
    if now.leg == mark.leg { return best }

    voltage = now.leg.to
    if now.moves - mark.moves == longest_wait {
      longest_wait *= 2
      mark = now
      best = voltage
    } else if curve.power_at(voltage) > curve.power_at(best)
        or (curve.power_at(voltage) == curve.power_at(best) and voltage < best) {
      best = voltage
    }
  }
}

// The tracker's latest step, once it has made this many more moves in steady light.
spec fn leg_after(curve: PowerCurve, start: Leg, step: VoltageStep, moves: Int) -> Leg {
  decreases moves

  if moves <= 0 { return start }
  leg = leg_after(curve, start, step, moves - 1)
  if curve.limits.has(leg.from) and curve.limits.has(leg.to) {
    next_leg(curve, leg, step)
  } else {
    leg
  }
}

// Whether `voltage` gives more power than `other`, or as much and is no higher.
spec fn is_as_good(curve: PowerCurve, voltage: Voltage, other: Voltage) -> Bool {
  curve.limits.has(voltage)
    and curve.limits.has(other)
    and (curve.power_at(voltage) > curve.power_at(other)
      or (curve.power_at(voltage) == curve.power_at(other) and voltage <= other))
}

// Whether `best` is the best voltage that the tracker is at from move `first` up to move `end`.
spec fn is_best_between(
  curve: PowerCurve,
  start: Leg,
  step: VoltageStep,
  first: Int,
  end: Int,
  best: Voltage,
) -> Bool {
  (any moves in first..end { leg_after(curve, start, step, moves).to == best })
    and every moves in first..end {
      is_as_good(curve, best, leg_after(curve, start, step, moves).to)
    }
}

// Whether the tracker comes back to a step that it has taken before, so that it repeats that lap
// for ever, and `center` is the best voltage of the lap.
pub spec fn ends_up_circling(
  curve: PowerCurve,
  start: Leg,
  step: VoltageStep,
  center: Voltage,
) -> Bool {
  any first: Int {
    any end: Int {
      0 <= first < end
        and leg_after(curve, start, step, first) == leg_after(curve, start, step, end)
        and is_best_between(curve, start, step, first, end, center)
    }
  }
}

// The voltage that the tracker is already circling, if there is one.
spec fn circling_center(curve: PowerCurve, leg: Leg, step: VoltageStep) -> Voltage? {
  if circles(curve, leg.to, leg.from, step) { return leg.to }
  if circles(curve, leg.from, leg.to, step) { leg.from } else { none }
}

// Whether the step is to or from `center`, and is part of circling it.
spec fn is_around(curve: PowerCurve, center: Voltage, leg: Leg, step: VoltageStep) -> Bool {
  (leg.to == center and circles(curve, center, leg.from, step))
    or (leg.from == center and circles(curve, center, leg.to, step))
}

// Whether a move between `center` and `side` is part of circling `center`: a step either way from
// there loses power, and the next step leads back. At a limit, there's only one way.
pub spec fn circles(curve: PowerCurve, center: Voltage, side: Voltage, step: VoltageStep) -> Bool {
  below = max(center - step, curve.limits.low)
  above = min(center + step, curve.limits.high)
  curve.limits.has(center)
    and (below == center
      or (curve.power_at(below) < curve.power_at(center)
        and min(below + step, curve.limits.high) == center
        and (curve.power_at(below) > 0 or below == curve.limits.low)))
    and (above == center
      or (curve.power_at(above) < curve.power_at(center)
        and max(above - step, curve.limits.low) == center))
    and side != center
    and (side == below or side == above)
}
