// When the tracker sweeps, and the order in which a sweep visits its voltages. The code comes
// first, then the rule that it's proved to keep, and then what follows from that rule.
part of tracker

// The grid starts at the lower limit, and has every `grid_step` from there that's within the
// limits.
pub fn grid_size(limits: Limits, grid_step: VoltageStep) -> Int {
  (limits.high - limits.low).units / grid_step.units + 1
}

pub fn Settings.grid_size(self) -> Int { grid_size(@limits, @grid_step) }

pub fn Settings.grid_has(self, voltage: Voltage) -> Bool {
  claim result == is_on_grid(self, voltage)

  @limits.has(voltage) and (voltage - @limits.low).units % @grid_step.units == 0
}

// The ticks that an interval has to allow for its sweep.
pub fn longest_sweep(limits: Limits, grid_step: VoltageStep, rechecks: Bool) -> Int {
  grid_size(limits, grid_step) + if rechecks { 1 } else { 0 }
}

// A sweep's command `phase` ticks after it began, or none if it's over by then. It visits the grid
// upward, and ends with its recheck if it has one. If that's on the grid, it's saved for last.
fn Settings.sweep_command(self, phase: Int, recheck: Voltage?) -> (Move, Voltage)? {
  if phase > @grid_size() { return none }  // This is only a shortcut, which most ticks take.

  saved: Voltage? = if recheck is some(voltage) and @grid_has(voltage) { voltage } else { none }
  upward_ticks = @grid_size() - if saved is none { 0 } else { 1 }
  if phase < upward_ticks {
    in_order = @limits.low + @grid_step * phase
    has_passed = saved is some(voltage) and voltage <= in_order
    return (:sweep, if has_passed { in_order + @grid_step } else { in_order })
  }

  if phase == upward_ticks and recheck is some(voltage) { (:recheck, voltage) } else { none }
}

spec fn is_on_grid(settings: Settings, voltage: Voltage) -> Bool {
  settings.limits.low <= voltage <= settings.limits.high
    and (voltage.units - settings.limits.low.units) % settings.grid_step.units == 0
}

// How many voltages a sweep visits before its recheck: the whole grid, but for one that it saves.
pub spec fn Settings.upward_size(self, recheck: Voltage?) -> Int {
  @grid_size() - if recheck is some(saved) and is_on_grid(self, saved) { 1 } else { 0 }
}

// A sweep starts at every interval, and climbs the grid by one voltage a tick, passing over that of
// its recheck. The recheck comes straight after that.
pub spec fn Settings.is_on_schedule(
  self,
  tick: Int,
  recheck: Voltage?,
  move: Move,
  voltage: Voltage,
) -> Bool {
  phase = tick % @sweep_interval
  in_order = @limits.low + @grid_step * phase
  has_passed = recheck is some(saved) and is_on_grid(self, saved) and saved <= in_order
  (move is :sweep) == (phase < @upward_size(recheck))
    and (move is :recheck) == (recheck is not none and phase == @upward_size(recheck))
    and if move is :sweep {
      voltage == if has_passed { in_order + @grid_step } else { in_order }
    }
    and if move is :recheck { voltage == recheck }
}

// These show that keeping to the schedule, as every tracker and every run does, visits each grid
// voltage exactly once in each interval.
pub proof fn a_sweep_stays_on_the_grid(
  settings: Settings,
  tick: Int,
  recheck: Voltage?,
  voltage: Voltage,
) {
  require tick >= 0, settings.is_on_schedule(tick, recheck, :sweep, voltage)

  claim is_on_grid(settings, voltage)
}

pub proof fn a_sweep_visits_no_voltage_twice(
  settings: Settings,
  recheck: Voltage?,
  first: Int,
  first_move: Move,
  second: Int,
  second_move: Move,
  voltage: Voltage,
) {
  require 0 <= first < second, first_move.is_sweeping, second_move.is_sweeping
  require settings.is_on_schedule(first, recheck, first_move, voltage)
  require settings.is_on_schedule(second, recheck, second_move, voltage)

  claim first / settings.sweep_interval != second / settings.sweep_interval
}

// For each grid voltage, every interval has a tick at which the tracker is sweeping there.
pub proof fn a_sweep_misses_no_voltage(
  settings: Settings,
  wanted: Voltage,
  tick: Int,
  recheck: Voltage?,
  move: Move,
  voltage: Voltage,
) {
  require is_on_grid(settings, wanted), settings.is_on_schedule(tick, recheck, move, voltage)

  spec position = (wanted.units - settings.limits.low.units) / settings.grid_step.units
  spec phase = if wanted == recheck {
    settings.grid_size() - 1
  } else if recheck is some(saved) and is_on_grid(settings, saved) and saved < wanted {
    position - 1
  } else {
    position
  }

  claim 0 <= phase < settings.grid_size()
  claim if tick % settings.sweep_interval == phase { move.is_sweeping and voltage == wanted }
}
