import server/scenarios
import /src/main { golden_text, printed_by }
import /src/sky { Sky }
import ./output { read_series }
import ./runs {
  amp_tolerance, stuck_run, unusual_currents, unusual_lights, unusual_run, unusual_weather,
}

test "series prints a row for each tick" with scenarios {
  expect printed_by(
    "series --rows 2 --cloud-cover 0 --min-voltage 600 --max-voltage 620 --duration 500ms"
  ) == """
      time_s,light_w_m2,move,voltage_v,harvested_w,available_w,best_voltage_v,local_peak_v
      0.000,1000.0,sweep,600.0,10328.630,10372.025,614.8,
      0.100,1000.0,sweep,620.0,10361.742,10372.025,614.8,
      0.200,1000.0,down,616.0,10370.709,10372.025,614.8,
      0.300,1000.0,down,612.0,10371.355,10372.025,614.8,
      0.400,1000.0,down,608.0,10363.686,10372.025,614.8,

      """
}

test "no bypass diodes, equal limits and the shortest times are accepted" with scenarios {
  options = "--rows 2 --cloud-cover 0 --bypass-diodes 0 --min-voltage 600 --max-voltage 600"
  expect printed_by("series {options} --tick 1ms --sweep-interval 2ms --duration 3ms") == """
      time_s,light_w_m2,move,voltage_v,harvested_w,available_w,best_voltage_v,local_peak_v
      0.000,1000.0,sweep,600.0,10328.665,10328.665,600.0,
      0.001,1000.0,hold,600.0,10328.665,10328.665,600.0,
      0.002,1000.0,sweep,600.0,10328.665,10328.665,600.0,

      """
}

fn unusual_watts(lights: [List<F64>], volts: F64) -> F64 {
  volts * unusual_currents(lights, volts).sum()
}

test "series prints the mean light on all the modules, and the model's powers" with scenarios {
  sky = Sky(unusual_weather)
  ticks = read_series(printed_by("series {unusual_run}"))
  expect ticks.size == 100
  for at, tick in ticks {
    lights = unusual_lights(sky, 250ms * at)
    expect tick.time == 0.25 * F64(at)
    expect tick.light.is_near(lights.sum(string => string.sum()) / 12.0, 0.05)

    // The model is slow.
    if at % 11 != 0 { continue }
    for (volts, watts) in [(tick.volts, tick.harvested), (tick.best_volts, tick.available)] {
      expect watts.is_near(unusual_watts(lights, volts), volts * 3.0 * amp_tolerance)
    }
  }
}

test "series names the local peak while the tracker is on it" with scenarios {
  series = printed_by("series {stuck_run}")
  stuck = read_series(series).filter(tick => tick.is_stuck())
  expect stuck.size == 28 and stuck[0].time == 46.0
  expect series.contains(",91.3,138.0\n")
}

test "each local peak that series names is a peak of the model, with more elsewhere"
    with scenarios {
  sky = Sky(unusual_weather)
  ticks = read_series(printed_by("series {unusual_run}"))
  expect ticks.count(tick => tick.is_stuck()) > 10
  for at, tick in ticks {
    peak = tick.local_peak_volts else continue
    lights = unusual_lights(sky, 250ms * at)
    top = unusual_watts(lights, peak)
    expect top > max(unusual_watts(lights, peak - 0.5), unusual_watts(lights, peak + 0.5))
    expect top < 0.99 * unusual_watts(lights, tick.best_volts)
  }
}

// The bump is at 215.3 V, and the tracker goes on to the global peak at 252.8 V.
test "series marks no tick of a climb that steps over a bump" with scenarios {
  expect printed_by(
    "series --rows 1 --modules 8 --wind-speed 0 --cloud-size 30 --cloud-edge 5 --seed 33 "
      + "--min-voltage 100 --max-voltage 300 --grid-step 250 --step 10 --duration 2s"
  ) == golden_text("over_a_bump.csv")
}

// The limit at 164 V is a local peak, but the whole step back from it is on the global peak's hill.
test "series marks no tick of a climb that a limit cuts short" with scenarios {
  expect printed_by(
    "series --rows 1 --modules 8 --wind-speed 0 --cloud-size 30 --cloud-edge 5 "
      + "--min-voltage 63 --max-voltage 164 --grid-step 100 --step 10 --duration 800ms"
  ) == golden_text("short_step.csv")
}

// From 32 s to 42 s, a full shadow leaves the tracker past open circuit.
test "series marks no tick of a stranded tracker, which comes down" with scenarios {
  expect printed_by(
    "series --seed 5 --rows 1 --shade-light 0 --wind-speed 5 --min-voltage 300 --max-voltage 700 "
      + "--grid-step 300 --step 50 --tick 2s --sweep-interval 100s --duration 48s"
  ) == golden_text("stranded.csv")
}

// In the last three runs, a sweep begins from a grid voltage, and saves that one for last.
test "series shows each recheck as the last tick of its sweep" with scenarios {
  (name, options) = each(
    (
      "recheck_wins.csv",
      "--cloud-cover 0 --min-voltage 540 --max-voltage 700 --grid-step 50 --step 26 "
        + "--sweep-interval 9s --duration 17s",
    ),
    (
      "recheck_in_a_return.csv",
      "--cloud-cover 0 --min-voltage 540 --max-voltage 750 --grid-step 70 --step 17 "
        + "--sweep-interval 6s --duration 18s",
    ),
    (
      "recheck_ties.csv",
      "--max-power 15000 --cloud-cover 0 --min-voltage 400 --max-voltage 660 --grid-step 80 "
        + "--step 70 --sweep-interval 8s --duration 15s",
    ),
    (
      "recheck_in_the_dark.csv",
      "--sunlight 0 --min-voltage 300 --max-voltage 500 --grid-step 100 --step 30 "
        + "--sweep-interval 5s --duration 11s",
    ),
    (
      "saved_wins.csv",
      "--cloud-cover 0 --min-voltage 510 --max-voltage 710 --grid-step 50 --step 50 "
        + "--sweep-interval 9s --duration 16s",
    ),
    (
      "saved_in_a_return.csv",
      "--cloud-cover 0 --min-voltage 560 --max-voltage 740 --grid-step 60 --step 30 "
        + "--sweep-interval 6s --duration 13s",
    ),
    (
      "saved_in_the_dark.csv",
      "--sunlight 0 --min-voltage 300 --max-voltage 600 --grid-step 100 --step 50 "
        + "--sweep-interval 6s --duration 12s",
    ),
  )
  expect printed_by("series --recheck --tick 1s {options}") == golden_text(name)
}

test "with equal limits, a recheck is its sweep's only tick, and the tracker holds" with scenarios {
  expect printed_by(
    "series --recheck --cloud-cover 0 --rows 2 --bypass-diodes 0 --min-voltage 600 "
      + "--max-voltage 600 --tick 1ms --sweep-interval 3ms --duration 7ms"
  ) == golden_text("recheck_and_hold.csv")
}
