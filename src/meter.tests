import ./power_curve { OperatingPoint }
import ./samples { curve_of }
import ./tracker { Settings, Tracker }

test "ten minutes at 60 W of 90 W harvest 10 Wh and lose 5 Wh" {
  curve = curve_of([60, 90])
  tracker = Tracker(Settings { limits: curve.limits, step: 1, grid_step: 1, sweep_interval: 9 })
  var meter = Meter()
  for minute in 0..10 { meter.add(Sample(1m * minute, 1000.0, tracker, curve)) }
  expect watt_hours(meter.harvested, 1m) == 10.0
  expect watt_hours(meter.lost(), 1m) == 5.0
  expect meter.mean_watts(meter.available) == 90.0
}

test "what a tick loses to the limits is counted on the side where its peak is" {
  curve = curve_of([60, 90])
  tracker = Tracker(Settings { limits: curve.limits, step: 1, grid_step: 1, sweep_interval: 9 })
  var cost = LimitCost(curve.limits)
  for peak in [
    OperatingPoint { voltage: 9.9, power: 95 },
    OperatingPoint { voltage: 10.1, power: 90 },
    OperatingPoint { voltage: 10.2, power: 90.001 },
  ] {
    cost.add(Sample(0s, 1000.0, tracker, curve, peak))
  }

  expect (cost.at_any_voltage, cost.below, cost.above, cost.within) == (275_001, 5000, 1, 270_000)
}
