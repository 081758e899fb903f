const settings = Settings {
  limits: Limits { low: 10, high: 55 },
  step: 2,
  grid_step: 10,
  sweep_interval: 40,
}

// The tracker at each tick, when `measure` gives the power for a tick and a voltage.
fn follow(chosen: Settings, ticks: Size, measure: fn(Int, Voltage) -> Power) -> List<Tracker> {
  var tracker = Tracker(chosen), history = List<Tracker>()
  for tick in 0..ticks {
    history.push(tracker)
    tracker.advance(measure(tick, tracker.voltage))
  }

  history
}

fn commands(history: [Tracker]) -> Text {
  history.map(tracker => "{tracker.move.label} {tracker.voltage}").join(", ")
}

// A peak that falls by 10 W for each volt on either side.
fn hill(voltage: Voltage, top: Volts, height: Int) -> Power {
  Power(max(height - (voltage - top).units.abs(), 0))
}

test "it sweeps, returns to the best voltage a step at a time, and circles the peak" {
  expect commands(follow(settings, 16, (_, voltage) => hill(voltage, 38, 500)))
    == "sweep 10.0, sweep 20.0, sweep 30.0, sweep 40.0, sweep 50.0, "
      + "return 48.0, return 46.0, return 44.0, return 42.0, return 40.0, "
      + "up 42.0, down 40.0, down 38.0, down 36.0, up 38.0, up 40.0"
}

test "it stays on a peak that's been overtaken, until a sweep finds the higher one" {
  history = follow(settings, 80, (tick, voltage) => {
    max(hill(voltage, 46, 100), hill(voltage, 22, if tick < 10 { 50 } else { 150 }))
  })

  expect history[10..40].all(tracker => 44 <= tracker.voltage <= 48)
  expect history[62..].all(tracker => 20 <= tracker.voltage <= 24)
}

test "the lowest voltage wins a tie in a sweep" {
  history = follow(settings, 40, (_, voltage) => max(hill(voltage, 20, 80), hill(voltage, 40, 80)))
  expect commands(history[18..21]) == "return 22.0, return 20.0, up 22.0"
}

test "a sweep forgets what the one before it measured" {
  history = follow(settings, 80, (tick, voltage) => {
    if tick < 40 {
      hill(voltage, 50, 900)
    } else {
      max(hill(voltage, 50, 50), hill(voltage, 30, 80))
    }
  })

  expect history[60..].all(tracker => 28 <= tracker.voltage <= 32)
}

test "it comes down when it's stranded past open circuit" {
  history =
    follow(settings, 40, (tick, voltage) => hill(voltage, if tick < 8 { 50 } else { 20 }, 90))
  expect history[30..].all(tracker => 18 <= tracker.voltage <= 22)
}

test "it takes a short step to reach a limit, and stays beside it" {
  history = follow(settings, 12, (_, voltage) => hill(voltage, 70, 900))
  expect commands(history[5..])
    == "up 52.0, up 54.0, up 55.0, down 53.0, up 55.0, down 53.0, up 55.0"
}

test "in the dark it stays beside the lower limit, and it climbs when the light comes" {
  history =
    follow(settings, 40, (tick, voltage) => hill(voltage, 16, if tick < 29 { 0 } else { 90 }))
  expect commands(history[24..34])
    == "return 10.0, up 12.0, down 10.0, up 12.0, down 10.0, "
      + "up 12.0, up 14.0, up 16.0, up 18.0, down 16.0"
}

test "it turns back when a step leaves the power as it was" {
  history = follow(settings, 20, (_, voltage) => if 25 <= voltage <= 35 { 7 } else { 1 })
  expect commands(history[14..]) == "return 30.0, up 32.0, down 30.0, up 32.0, down 30.0, up 32.0"
}

test "it holds if the limits are equal" {
  fixed = Settings { ..settings, limits: Limits { low: 30, high: 30 }, sweep_interval: 3 }
  expect commands(follow(fixed, 4, (_, _) => 5)) == "sweep 30.0, hold 30.0, hold 30.0, sweep 30.0"
}

const rechecking = Settings { ..settings, rechecks: true }

test "the first sweep has no recheck, and a later one that wins leaves no return" {
  history = follow(rechecking, 49, (_, voltage) => hill(voltage, 36, 500))
  expect commands(history[4..6]) == "sweep 50.0, return 48.0"
  expect commands(history[39..])
    == "up 36.0, sweep 10.0, sweep 20.0, sweep 30.0, sweep 40.0, sweep 50.0, "
      + "sweep 36.0, up 38.0, down 36.0, down 34.0"
}

test "the return starts from a recheck that loses, and ends at the grid's lowest best voltage" {
  history = follow(rechecking, 50, (tick, voltage) => {
    if tick < 40 {
      hill(voltage, 36, 500)
    } else {
      max(hill(voltage, 30, 80), hill(voltage, 40, 80))
    }
  })

  expect commands(history[44..50])
    == "sweep 50.0, sweep 36.0, return 34.0, return 32.0, return 30.0, up 32.0"
}

test "a recheck wins a tie, and may be above the grid's last voltage" {
  history =
    follow(rechecking, 47, (tick, voltage) => if tick < 40 { hill(voltage, 70, 900) } else { 7 })
  expect commands(history[44..]) == "sweep 50.0, sweep 55.0, down 53.0"
}

test "a sweep that interrupts a return rechecks where that had got to" {
  history =
    follow(Settings { ..rechecking, sweep_interval: 7 }, 14, (_, voltage) => hill(voltage, 20, 500))
  expect commands([history[6], history[12], history[13]]) == "return 46.0, sweep 46.0, return 44.0"
}

test "a sweep that begins from a grid voltage saves that one for last" {
  history = follow(rechecking, 47, (_, voltage) => hill(voltage, 38, 500))
  expect commands(history[39..])
    == "up 40.0, sweep 10.0, sweep 20.0, sweep 30.0, sweep 50.0, sweep 40.0, "
      + "up 42.0, down 40.0"
}

test "a saved voltage wins a tie at the top of the grid, and may be at the bottom" {
  (top, expected) = each(
    (50, "sweep 10.0, sweep 20.0, sweep 30.0, sweep 40.0, sweep 50.0, down 40.0"),
    (10, "sweep 20.0, sweep 30.0, sweep 40.0, sweep 50.0, sweep 10.0, up 20.0"),
  )
  chosen = Settings {
    ..rechecking,
    limits: Limits { low: 10, high: 50 },
    step: 10,
    sweep_interval: 41,
  }

  history = follow(chosen, 47, (tick, voltage) => {
    if tick < 41 { hill(voltage, Volts(top), 500) } else { 7 }
  })

  expect history[40].voltage == Volts(top) and commands(history[41..]) == expected
}

test "a sweep that saves the grid's only voltage forgets what the one before it measured" {
  fixed = Settings { ..rechecking, limits: Limits { low: 30, high: 30 }, sweep_interval: 3 }
  history = follow(fixed, 5, (tick, _) => if tick < 3 { 9 } else { 5 })
  expect commands(history) == "sweep 30.0, hold 30.0, hold 30.0, sweep 30.0, hold 30.0"
  expect history[4].best == OperatingPoint { voltage: 30, power: 5 }
}

type SmallVolts = Volts where 0 <= it <= 5.9
type SmallStep = Volts where 0.1 <= it <= 6
type SpareTicks = Int where 1 <= it <= 60

// Settings that are small enough to follow for several intervals.
data Setup {
  low: SmallVolts,
  width: SmallVolts,
  step: SmallStep,
  grid_step: SmallStep,
  spare_ticks: SpareTicks,  // what the interval has over the longest sweep
}

// This doesn't use the tracker's own arithmetic.
fn Setup.grid(self) -> List<Voltage> {
  var grid = List<Voltage>(), next: Volts = @low
  while next <= @low + @width {
    grid.push(next)
    next += @grid_step
  }

  grid
}

fn Setup.settings(self, rechecks: Bool) -> Settings {
  Settings {
    limits: Limits { low: @low, high: @low + @width },
    step: @step,
    grid_step: @grid_step,
    sweep_interval: @grid().size + @spare_ticks + if rechecks { 1 } else { 0 },
    rechecks,
  }
}

test "the rules hold whatever is measured" (setup: Setup, powers: List<Power>) {
  chosen = setup.settings(rechecks: false)
  (limits, interval, step) = (chosen.limits, chosen.sweep_interval, chosen.step.units)
  grid = setup.grid()
  measured = powers + [0]
  history = follow(chosen, 3 * interval, (tick, _) => measured[tick % measured.size])
  expect history.all(tracker => limits.low <= tracker.voltage <= limits.high)
  for cycle in history.chunks(interval) {
    expect cycle[0].move is :sweep
    expect cycle.filter(tracker => tracker.move is :sweep).map(tracker => tracker.voltage) == grid
    for at in grid.size..interval {
      expect (cycle[at].voltage - cycle[at - 1].voltage).units.abs() <= step
    }
  }
}

// There are few powers, so that they often tie.
type Level = Int where 0 <= it <= 3

test "with rechecks, each sweep and its return keep the rules whatever is measured" (
  setup: Setup,
  levels: List<Level>,
) {
  chosen = setup.settings(rechecks: true)
  (interval, step) = (chosen.sweep_interval, chosen.step.units)
  grid = setup.grid()
  measured = List.filled_by(4 * interval, tick => Power((levels + [0])[tick % (levels.size + 1)]))
  history = follow(chosen, measured.size, (tick, _) => measured[tick])
  for start in 0..history.size by interval {
    cycle = history[start..start + interval]
    visits = if start == 0 {
      grid
    } else {
      before = history[start - 1].voltage
      grid.filter(voltage => voltage != before) + [before]
    }

    expect cycle.filter(tracker => tracker.move.label == "sweep").map(tracker => tracker.voltage)
      == visits

    powers = measured[start..start + visits.size]
    best = if start > 0 and powers.last() == powers.max() {
      visits[visits.size - 1]
    } else {
      visits[powers.find_where(power => power == powers.max()) else panic("a sweep has a tick")]
    }

    var is_back = false
    for at in visits.size..interval {
      from = cycle[at - 1].voltage
      if from == best { is_back = true }
      expect cycle[at].move.is_tracking == is_back
      expect (cycle[at].voltage - from).units.abs() <= step
      if not is_back {
        expect (cycle[at].voltage - from).units == (best - from).units.clamp(-step, step)
      }
    }
  }
}
