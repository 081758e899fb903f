// Runs inverters of several power ratings on one field. Solving the strings takes nearly all the
// time, so they share that, and each only adds a tracker and a few sums.
import parallel
import ./meter { Energy }
import ./power_curve { PowerCurve }
import ./ratings { PowerRating, Ratings }
import ./simulation { Scenario, batch_size }
import ./sky { Sky }
import ./tracker { Tracker }
import ./units { Power, Watts }

// What one tick offers to an inverter of any power rating.
data Offer {
  curve: PowerCurve,
  available: Power,
  within_current: Power,  // the most that the current rating allows at one voltage
}

fn offer(scenario: Scenario, sky: Sky, tick: Int) -> Offer {
  curve = scenario.conditions(sky, tick, looks_past_limits: false).curve
  available = curve.global_peak().power
  taken = curve.taken_by(Ratings { max_current: scenario.ratings.max_current })
  Offer { curve, available, within_current: taken.global_peak().power }
}

// One inverter's run.
pub type Trial {
  pub readonly max_power: PowerRating,
  pub readonly available: Energy = 0,
  pub readonly harvested: Energy = 0,
  pub readonly clipped: Energy = 0,
  pub readonly clipped_ticks: Int = 0,
  tracker: Tracker,
}

fn Trial.add(edit self, scenario: Scenario, offer: Offer) {
  ratings = Ratings { ..scenario.ratings, max_power: @max_power }
  harvested = ratings.intake(@tracker.voltage, offer.curve.power_at(@tracker.voltage))
  usable = min(offer.within_current, Watts(@max_power))
  @available += offer.available.units
  @harvested += harvested.units
  @clipped += (offer.available - usable).units
  if usable < offer.available { @clipped_ticks += 1 }
  @tracker.advance(harvested)
}

// Runs the scenario with each of `max_powers` as its power rating.
pub fn compare(scenario: Scenario, max_powers: [PowerRating]) -> List<Trial> {
  sky = Sky(scenario.weather)
  var trials = max_powers.map(max_power => Trial { max_power, tracker: Tracker(scenario.tracker) })
  for first in 0..scenario.ticks by batch_size {
    count = min(batch_size, scenario.ticks - first)
    batch = parallel.filled_by(count, at => offer(scenario, sky, first + at))
    for edit trial in trials {
      for tick_offer in batch { trial.add(scenario, tick_offer) }
    }
  }

  trials
}
