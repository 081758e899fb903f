import ./samples { curve_of }
import ./simulation { samples_on }
import ./tracker { Settings }

test "ten minutes at 60 W of 90 W harvest 10 Wh and lose 5 Wh" {
  curve = curve_of([60, 90])
  settings = Settings { limits: curve.limits, step: 1, grid_step: 1, sweep_interval: 9 }
  first_tick = samples_on(settings, 1, _ => curve)[0]
  var meter = Meter()
  for _ in 0..10 { meter.add(first_tick) }

  expect watt_hours(meter.harvested, 1m) == 10.0
  expect watt_hours(meter.lost(), 1m) == 5.0
  expect meter.mean_watts(meter.available) == 90.0
}

test "what a tick loses to the limits is counted on the side where its peak is" {
  var cost = LimitCost(Limits { low: 10, high: 10.1 })
  for peak in [
    OperatingPoint { voltage: 9.9, power: 95 },
    OperatingPoint { voltage: 10.1, power: 90 },
    OperatingPoint { voltage: 10.2, power: 90.001 },
  ] {
    cost.add(90, peak)
  }

  expect (cost.at_any_voltage, cost.below, cost.above, cost.within) == (275_001, 5000, 1, 270_000)
}
