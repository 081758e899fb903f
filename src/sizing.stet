// Runs inverters of several power ratings on one field. Solving the strings takes nearly all the
// time, so they share that, and each only adds a tracker and a few sums.
import parallel
import ./account { Account }
import ./meter { Energy }
import ./power_curve { PowerCurve }
import ./ratings { CurrentRating, PowerRating, Ratings }
import ./simulation { Scenario, batch_size, curve_at }
import ./sky { Elapsed, Sky }
import ./summary { summarize }
import ./tracker { Tracker }
import ./units { Power, Watts }

// What one tick offers to an inverter of any power rating.
data Offer {
  curve: PowerCurve,
  available: Power,
  within_current: Power,  // the most that the current rating allows at one voltage
}

spec fn Offer.has_its_peaks(self, max_current: CurrentRating?) -> Bool {
  @available == @curve.global_peak().power
    and @within_current == @curve.taken_by(Ratings { max_current }).global_peak().power
}

// Whether it's the offer of that tick of the scenario.
spec fn Offer.is_for(self, scenario: Scenario, sky: Sky, tick: Int) -> Bool {
  @has_its_peaks(scenario.ratings.max_current)
    and Elapsed.of(scenario.tick_length * tick) is some(time)
    and curve_at(scenario.field, sky, time, scenario.settings.limits) == @curve
}

fn Offer.new(scenario: Scenario, sky: Sky, tick: Int) -> Offer {
  claim result.is_for(scenario, sky, tick)

  curve = scenario.conditions(sky, tick, with_peak_at_any_voltage: false).curve
  available = curve.global_peak().power
  taken = curve.taken_by(Ratings { max_current: scenario.ratings.max_current })
  Offer { curve, available, within_current: taken.global_peak().power }
}

// One inverter's run. It keeps just the sums that `size` prints, and not a `Meter`, which made a
// long list of ratings about 20% slower. Both are proved to match the plain account.
pub type Trial {
  pub readonly max_power: PowerRating,
  pub readonly available: Energy = 0,
  pub readonly harvested: Energy = 0,
  pub readonly clipped: Energy = 0,
  pub readonly clipped_ticks: Int = 0,
  tracker: Tracker,
}

spec fn Trial.matches(self, plain: Account?) -> Bool {
  plain is some(now)
    and identical(@tracker, now.tracker)
    and (@available, @harvested, @clipped, @clipped_ticks)
      == (now.available, now.harvested, now.clipped, now.clipped_ticks)
}

// The scenario of the report for one power rating.
spec fn with_max_power(scenario: Scenario, max_power: PowerRating) -> Scenario {
  Scenario { ..scenario, ratings: Ratings { ..scenario.ratings, max_power } }
}

fn Trial.add(edit self, max_current: CurrentRating?, offer: Offer) {
  proved require offer.has_its_peaks(max_current)
  claim @max_power == old @max_power
  claim every before: Account {
    if (old self).matches(before) {
      @matches(before.after(offer.curve, Ratings { max_power: @max_power, max_current }))
    }
  }

  ratings = Ratings { max_power: @max_power, max_current }
  harvested = ratings.intake(@tracker.voltage, offer.curve.power_at(@tracker.voltage))

  // The power rating cuts every voltage down to the same level, so it cuts their peak down to that
  // level too. That saves a search of the curve for each rating.
  usable = min(offer.within_current, Watts(@max_power))
  @available += offer.available.units
  @harvested += harvested.units
  @clipped += (offer.available - usable).units
  if usable < offer.available { @clipped_ticks += 1 }
  @tracker.advance(harvested)
}

// Whether it has what a run of its own would have after that many ticks.
spec fn Trial.is_run_of(self, scenario: Scenario, sky: Sky, ticks: Int) -> Bool {
  @matches(account.of(with_max_power(scenario, @max_power), sky, ticks))
}

// Runs the scenario with each of `max_powers` as its power rating.
pub fn compare(scenario: Scenario, max_powers: [PowerRating]) -> List<Trial> {
  claim result.size == max_powers.size
  claim every at, trial in result {
    trial.max_power == max_powers[at]
      and trial.is_run_of(scenario, Sky(scenario.weather), scenario.ticks)
  }

  sky = Sky(scenario.weather)
  var trials = max_powers.map(max_power => Trial { max_power, tracker: Tracker(scenario.settings) })
  for first in 0..scenario.ticks by batch_size {
    invariant trials.size == max_powers.size
    invariant every at, trial in trials {
      trial.max_power == max_powers[at] and trial.is_run_of(scenario, sky, first)
    }

    count = min(batch_size, scenario.ticks - first)
    batch = parallel.filled_by(count, at => Offer(scenario, sky, first + at))
    trials = trials.map(trial => trial.after(scenario, sky, first, batch))
  }

  trials
}

// The trial once it has run through the batch, which starts at tick `first`.
fn Trial.after(self, scenario: Scenario, sky: Sky, first: Size, batch: [Offer]) -> Trial {
  proved require @is_run_of(scenario, sky, first)
  proved require every at, offer in batch { offer.is_for(scenario, sky, first + at) }
  claim result.max_power == @max_power and result.is_run_of(scenario, sky, first + batch.size)

  var trial = self
  for at, offer in batch {
    invariant trial.max_power == @max_power and trial.is_run_of(scenario, sky, first + at)

    trial.add(scenario.ratings.max_current, offer)
  }

  trial
}

pub proof fn each_size_agrees_with_its_report(
  scenario: Scenario,
  max_powers: [PowerRating],
  at: Size,
  max_lines: Int,
) {
  require at < max_powers.size, max_lines > 0

  spec alone = with_max_power(scenario, max_powers[at])
  claim if compare(scenario, max_powers) returns trials
      and summarize(alone, max_lines) returns report
      and Sky(scenario.weather) returns _ {
    trials[at].available == report.total.available
      and trials[at].harvested == report.total.harvested
      and trials[at].clipped == report.total.clipped_by_power + report.total.clipped_by_current
  }
}
