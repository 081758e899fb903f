// The maximum power point tracker. At every interval it sweeps a grid of voltages, returns to the
// best of them, and then climbs from there by perturbing the voltage and observing the power.
// A sweep may end with a recheck of the voltage that the tracker had just before it.
// All that it knows of the field is the power at the voltage that it commanded.
part schedule

import ./foresight { Leg, next_leg }
import ./power_curve { OperatingPoint, PowerCurve }
import ./units { Limits, Power, Voltage, VoltageStep, Volts }

pub data Settings {
  limits: Limits,
  step: VoltageStep,
  grid_step: VoltageStep,
  sweep_interval: Int,  // in ticks, from the start of one sweep to the start of the next
  rechecks: Bool = false,
} where sweep_interval > longest_sweep(limits, grid_step, rechecks)

// How the tracker came to its voltage. It only holds if the limits leave no room to move.
pub table Move | label: Str | is_sweeping: Bool | is_tracking: Bool {
  sweep        | "sweep"    | true              | false
  recheck      | "sweep"    | true              | false
  returning    | "return"   | false             | false
  up           | "up"       | false             | true
  down         | "down"     | false             | true
  hold         | "hold"     | false             | true
}

// Claims use this column to exempt a tick from the rule of one step, so it has a claim of its own.
claim every move: Move { move.is_sweeping == (move is :sweep | :recheck) }

// The tracker during one tick. The ticks are numbered from 0.
pub type Tracker {
  pub readonly settings: Settings,
  pub readonly tick: Int,
  phase: Int,  // the tick's place in its interval, which is 0 as a sweep begins
  pub readonly voltage: Voltage,
  pub readonly move: Move,
  pub readonly previous_voltage: Voltage,
  pub readonly recheck_voltage: Voltage?,  // the latest sweep's, if it has a recheck
  best: OperatingPoint,  // the best that the latest sweep measured before this tick
  previous_power: Power,
  swept: ProofOnly<List<OperatingPoint>>,  // all that it measured before this tick
}
  claim @tick >= 0 and @phase == @tick % @settings.sweep_interval
  claim @settings.limits.low <= @voltage <= @settings.limits.high
  claim @settings.limits.has(@previous_voltage) and @settings.limits.has(@best.voltage)
  claim @settings.is_on_schedule(@tick, @recheck_voltage, @move, @voltage)
  claim if @move is :up { @previous_voltage < @voltage }
  claim if @move is :down { @previous_voltage > @voltage }
  claim if @move is :hold { @settings.limits.low == @settings.limits.high }

  // With rechecks, every sweep but the first has one, wherever the tracker was.
  claim (@recheck_voltage is not none) == (@settings.rechecks and @tick >= @settings.sweep_interval)
  claim if @recheck_voltage is some(voltage) { @settings.limits.has(voltage) }
  claim @swept.size == min(
    @phase,
    @settings.upward_size(@recheck_voltage) + if @recheck_voltage is none { 0 } else { 1 },
  )
  claim @swept.size == 0 or @settings.is_best_of_sweep(@best, @swept, @recheck_voltage)
  claim if @move is :sweep and @swept.size > 0 { @best.voltage < @voltage }

// Whether it's the point with the most power, where the lowest voltage wins a tie.
pub spec fn is_best_of(best: OperatingPoint, points: [OperatingPoint]) -> Bool {
  points.has(best) and every point in points {
    point.power < best.power or (point.power == best.power and point.voltage >= best.voltage)
  }
}

// A point after the upward ones is the recheck, which is the best unless another has more power.
pub spec fn Settings.is_best_of_sweep(
  self,
  best: OperatingPoint,
  points: [OperatingPoint],
  recheck_voltage: Voltage?,
) -> Bool {
  if points.size <= @upward_size(recheck_voltage) { return is_best_of(best, points) }
  upward = points[..points.size - 1]
  recheck = points[points.size - 1]
  if every point in upward { point.power <= recheck.power } {
    best == recheck
  } else {
    is_best_of(best, upward)
  }
}

pub fn Tracker.new(settings: Settings) -> Tracker {
  claim result.settings == settings and result.tick == 0

  voltage = settings.limits.low
  best = OperatingPoint { voltage, power: 0 }
  Tracker {
    settings,
    tick: 0,
    phase: 0,
    voltage,
    move: :sweep,
    previous_voltage: voltage,
    recheck_voltage: none,
    best,
    previous_power: 0,
    swept: proof_only([]),
  }
}

// The best point of the latest sweep, once `power` has been measured during this tick.
pub fn Tracker.sweep_best(self, power: Power) -> OperatingPoint {
  claim @settings.is_best_of_sweep(result, @swept_with(power), @recheck_voltage)

  // However ties are settled, the sweep measured it, and measured no more anywhere else.
  claim @swept_with(power).has(result)
  claim every point in @swept_with(power) { point.power <= result.power }

  // A recheck is its sweep's first tick if it has saved the grid's only voltage.
  is_best = match @move {
    :sweep => @phase == 0 or power > @best.power
    :recheck => @phase == 0 or power >= @best.power
    :returning | :up | :down | :hold => false
  }

  if is_best { OperatingPoint { voltage: @voltage, power } } else { @best }
}

spec fn Tracker.swept_with(self, power: Power) -> [OperatingPoint] {
  if @move.is_sweeping { @swept + [OperatingPoint { voltage: @voltage, power }] } else { @swept }
}

// Takes the power that was measured during this tick, and chooses the voltage for the next.
// It's inline for `size`, which calls it for every rating at every tick.
pub inline fn Tracker.advance(edit self, power: Power) {
  claim @settings == old @settings and @tick == old @tick + 1
  claim @previous_voltage == old @voltage and @previous_power == power
  claim if not @move.is_sweeping { -@settings.step <= @voltage - old @voltage <= @settings.step }

  claim @swept == if @phase == 0 { [] } else { (old self).swept_with(power) }

  // A sweep rechecks the voltage of the tick before it.
  claim @recheck_voltage
    == if @phase != 0 {
      old @recheck_voltage
    } else if @settings.rechecks {
      old @voltage
    } else {
      none
    }

  // After a sweep it returns to the best voltage, a whole step a tick until it lands there.
  spec goal = (old self).sweep_best(power).voltage
  claim if not @move.is_sweeping {
    (@move is :returning) == (old @move is :sweep | :recheck | :returning and old @voltage != goal)
  }

  claim if @move is :returning {
    (goal - @voltage).units.abs()
      == max((goal - old @voltage).units.abs() - @settings.step.units, 0)
  }

  best = @sweep_best(power)
  phase = if @phase + 1 == @settings.sweep_interval { 0 } else { @phase + 1 }
  recheck: Voltage? = if phase == 0 and @settings.rechecks { @voltage } else { @recheck_voltage }
  (move, voltage) = @settings.sweep_command(phase, recheck) else @step_command(power, best.voltage)
  @swept = proof_only(if phase == 0 { [] } else { @swept_with(power) })
  @tick += 1
  @phase = phase
  @recheck_voltage = recheck
  @move = move
  @previous_voltage = @voltage
  @voltage = voltage
  @best = best
  @previous_power = power
}

// The tracker of the next tick, for claims. It's optional, since a proof reads a panic as none.
pub fn Tracker.advanced(self, power: Power) -> Tracker? {
  var next = self
  next.advance(power)
  next
}

// The next command between sweeps: a step back to the sweep's best voltage, or one that tracks.
fn Tracker.step_command(self, power: Power, best_voltage: Voltage) -> (Move, Voltage) {
  spec limits = @settings.limits

  // It moves the way that it says, by a whole step unless a limit is nearer.
  claim match result.0 {
    :up => @voltage < result.1 == min(@voltage + @settings.step, limits.high)
    :down => @voltage > result.1 == max(@voltage - @settings.step, limits.low)
    :hold => limits.low == limits.high
    :returning => true
    :sweep | :recheck => false
  }

  // It never heads further past open circuit, but it does turn back at the lower limit.
  claim if result.0 is :up and power == 0 { @voltage == limits.low }

  reach = @settings.limits.around(@voltage, @settings.step)
  if not @move.is_tracking and @voltage != best_voltage {
    return (:returning, max(reach.low, min(best_voltage, reach.high)))
  }

  if reach.low == reach.high { return (:hold, @voltage) }
  if @should_go_up(power) { (:up, reach.high) } else { (:down, reach.low) }
}

fn Tracker.should_go_up(self, power: Power) -> Bool {
  if @voltage == @settings.limits.low { return true }

  // No power means that the voltage is past open circuit, where there's no slope to follow.
  if @voltage == @settings.limits.high or power == 0 { return false }

  match @move {
    :up => power > @previous_power
    :down => power <= @previous_power
    :sweep | :recheck | :returning | :hold => true
  }
}

// In steady light, the moves that `next_leg` foresees are the tracker's own.
pub proof fn its_moves_are_foreseen(tracker: Tracker, curve: PowerCurve, best_voltage: Voltage) {
  require curve.limits == tracker.settings.limits, tracker.move.is_tracking
  require tracker.previous_power == curve.power_at(tracker.previous_voltage)

  spec leg = Leg { from: tracker.previous_voltage, to: tracker.voltage }
  spec command = tracker.step_command(curve.power_at(tracker.voltage), best_voltage)
  claim command.1 == next_leg(curve, leg, tracker.settings.step).to
}
