// The plain account of a run, one tick after another. It's only for claims: a report and a row of
// `size` are each proved to match it, and so they agree.
import ./power_curve { PowerCurve }
import ./ratings { Ratings }
import ./simulation { Sample, Scenario, curve_at }
import ./sky { Elapsed, Sky }
import ./tracker { Tracker }

// Where a run stands after some ticks. Energy is in milliwatts, summed over them.
pub spec data Account {
  tracker: Tracker,
  available: Int,
  harvested: Int,
  clipped: Int,
  clipped_ticks: Int,
  tracked_ticks: Int,
}

// The account of a run's first ticks, or none if they can't be run.
pub spec fn of(scenario: Scenario, sky: Sky, ticks: Int) -> Account? {
  decreases ticks

  if ticks <= 0 {
    return Account {
      tracker: Tracker(scenario.settings),
      available: 0,
      harvested: 0,
      clipped: 0,
      clipped_ticks: 0,
      tracked_ticks: 0,
    }
  }

  before = try of(scenario, sky, ticks - 1)
  time = try Elapsed.of(scenario.tick_length * (ticks - 1))
  curve = try curve_at(scenario.field, sky, time, scenario.settings.limits)
  before.after(curve, scenario.ratings)
}

// The account once a tick with this curve has been added.
pub spec fn Account.after(self, curve: PowerCurve, ratings: Ratings) -> Account? {
  if not curve.limits.has(@tracker.voltage) { return none }
  available = curve.global_peak().power.units
  usable = curve.taken_by(ratings).global_peak().power.units
  harvested = ratings.intake(@tracker.voltage, curve.power_at(@tracker.voltage))
  Account {
    tracker: try @tracker.advanced(harvested),
    available: @available + available,
    harvested: @harvested + harvested.units,
    clipped: @clipped + available - usable,
    clipped_ticks: @clipped_ticks + if usable < available { 1 } else { 0 },
    tracked_ticks: @tracked_ticks + if @tracker.move is :up | :down | :hold { 1 } else { 0 },
  }
}

// Whether the sample has the powers and the tracking that the account adds during that tick.
pub spec fn adds(scenario: Scenario, sky: Sky, tick: Int, sample: Sample) -> Bool {
  opaque

  of(scenario, sky, tick) is some(before)
    and of(scenario, sky, tick + 1) is some(after)
    and after.available == before.available + sample.available.power.units
    and after.harvested == before.harvested + sample.harvested.units
    and after.clipped
      == before.clipped + sample.clipped.by_power.units + sample.clipped.by_current.units
    and after.tracked_ticks == before.tracked_ticks + if sample.move.is_tracking { 1 } else { 0 }
}
