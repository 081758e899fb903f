import ./ratings { Amps, CurrentRating }
import ./samples { samples_of, short_run }
import ./summary { summarize }
import ./tracker { Settings }
import ./units { Volts }

// Compares each trial with a whole run that has only its rating.
fn expect_agreement(scenario: Scenario, max_powers: [PowerRating]) {
  trials = compare(scenario, max_powers)
  expect trials.map(trial => trial.max_power) == max_powers
  for trial in trials {
    alone = Scenario {
      ..scenario,
      ratings: Ratings { ..scenario.ratings, max_power: trial.max_power },
    }

    total = summarize(alone, 1).total
    expect (trial.available, trial.harvested, trial.clipped)
      == (total.available, total.harvested, total.clipped())
    expect trial.clipped_ticks
      == samples_of(alone).count(sample => sample.usable.power < sample.available.power)
  }
}

test "each size has its own tracker, from the first tick to the last" {
  max_current: CurrentRating? = each(none, 11.5)
  scenario = Scenario { ..short_run, ratings: Ratings { max_current } }
  expect_agreement(scenario, [1200, 1, 1_000_000_000, 700, 1200])
}

test "each size makes its own rechecks" {
  settings = Settings { ..short_run.settings, step: 2.3, sweep_interval: 40, rechecks: true }
  scenario = Scenario { ..short_run, settings, ticks: 140 }
  expect samples_of(scenario).count(sample => sample.move is :recheck) == 3
  expect_agreement(scenario, [700, 1_000_000_000])
}

// The field gives up to 2100 W and 18 A.
type Watt = Int where 1 <= it <= 2500
type Sizes = List<Watt> where 1 <= it.size <= 3
type FieldCurrent = Amps where 0.1 <= it <= 20
type SmallStep = Volts where 0.1 <= it <= 20

test "each size agrees with a run of its own, whatever other sizes are listed" (
  sizes: Sizes,
  max_current: FieldCurrent?,
  step: SmallStep,
  seed: u64,
  rechecks: Bool,
) {
  scenario = Scenario {
    ..short_run,
    weather: sky.Weather { ..short_run.weather, seed },
    settings: Settings { ..short_run.settings, step, grid_step: 50, sweep_interval: 9, rechecks },
    tick_length: 2s,
    ticks: 14,
    ratings: Ratings { max_current },
  }

  expect_agreement(scenario, sizes.map(size => PowerRating(size)))
}
