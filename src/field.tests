import ./cell { Cell }
import ./model
import ./samples { Light, cumulus, panel, silicon, small_field }
import ./sky { Weather }

const limits = Limits { low: 0, high: 160 }

fn curve_in(lights: [List<Irradiance>]) -> PowerCurve {
  combine(small_field.solve_strings(lights), limits)
}

test "each module sees the light at its own place" {
  sky = Sky(Weather { ..cumulus, cloud_size: 20.0, cloud_edge: 20.0 })
  lights = small_field.lights(sky, 3s)
  expect lights.size == 2 and lights.all(row => row.size == 4)
  expect lights[1][3] == sky.light_at(5.1, 6.0, 3s)
  expect Set.of(lights.flat_map(row => row.map(light => light.bits()))).size == 8
}

test "in full sun, a module gives about 260 W at 31 V" {
  peak = curve_in([List.filled(4, 1000.0), List.filled(4, 1000.0)]).global_peak()
  expect (F64(peak.power) / 8.0).is_near(260.0, 3.0)
  expect (F64(peak.voltage) / 4.0).is_near(30.7, 0.3)
}

test "shade on half a string leaves two peaks with a valley between them" {
  curve = curve_in([[1000.0, 1000.0, 300.0, 300.0]])
  expect 55 < curve.global_peak().voltage < 62
  expect curve.power_at(75) < curve.power_at(130) < curve.global_peak().power
  expect curve.power_at(150) == 0
}

test "the field's power matches the model's strings in parallel" {
  lights: List<List<F64>> = [[1000.0, 700.0, 300.0, 300.0], [50.0, 50.0, 50.0, 0.0]]
  curve = curve_in(lights)
  for whole_volts in 0..=160 by 5 {
    volts = F64(whole_volts)
    expected = volts * lights.sum(row => model.string_current(panel, row, volts))
    expect F64(curve.power_at(Voltage(whole_volts))).is_near(expected, 0.001 * volts + 0.001)
  }
}

test "every module of every string counts in a large field" {
  // Each row is dimmer than the one before it, and has more of its east end in the shade.
  lights = List.filled_by(25, row => List.filled_by(32, place => {
    if place + row < 31 { 1000.0 - 10.0 * F64(row) } else { 300.0 }
  }))

  field = Field { ..small_field, rows: 25, modules_per_string: 32 }
  curve = combine(field.solve_strings(lights), Limits { low: 600, high: 600 })
  expected = 600.0 * lights.sum(row => model.string_current(panel, row, 600.0))
  expect F64(curve.power_at(600)).is_near(expected, 600.0 * 25.0 * 0.0009)
}

// Compares the search with a look at every voltage from 0 to 10000 V, and returns the peak.
fn expect_peak_of_all(strings: [StringCurve], inverter: Limits) -> OperatingPoint {
  peak = peak_at_any_voltage(strings, combine(strings, inverter))
  expect peak == combine(strings, Limits { low: 0, high: 10_000 }).global_peak()
  peak
}

test "the peak at any voltage is the same, wherever the limits are" {
  // The second string has the higher open-circuit voltage, and the peak is past the first one's.
  strings = small_field.solve_strings([[200.0, 200.0, 0.0, 0.0], [1000.0, 1000.0, 900.0, 900.0]])
  (low, high) = each((0, 0), (20, 70), (100, 140), (130, 200), (9000, 10_000))
  peak = expect_peak_of_all(strings, Limits { low: Voltage(low), high: Voltage(high) })
  expect 100 < peak.voltage < 130
}

test "at any voltage, the lowest wins a tie" {
  // At a few microamperes, the rounded power is level from under 90 V to over 110 V.
  module = Module {
    ..panel,
    cell: Cell { ..silicon, photocurrent: 0.001, saturation_current: 1e-15, shunt_resistance: 1e9 },
  }

  strings = [StringCurve(module, [20.0; 4])]
  level = combine(strings, Limits { low: 90, high: 110 })
  expect level.power_at(90) == 0.002 and level.power_at(110) == 0.002
  (low, high) = each((10, 20), (10, 100), (90, 100), (200, 300))
  peak = expect_peak_of_all(strings, Limits { low: Voltage(low), high: Voltage(high) })
  expect peak.voltage < 90
}

test "in the dark, the peak at any voltage is nothing at 0 V" {
  expect expect_peak_of_all([StringCurve(panel, [0.0, 0.0])], limits)
    == OperatingPoint { voltage: 0, power: 0 }
}

test "the peak at any voltage is no higher than 10000 V" {
  expect expect_peak_of_all([StringCurve(panel, [1000.0; 400])], limits).voltage == 10_000
}

type Lights = List<Light> where 1 <= it.size <= 6
type Rows = List<Lights> where 1 <= it.size <= 3

test "the peak at any voltage is the highest of all, for any strings and limits" (
  module: Module,
  rows: Rows,
  inverter: Limits,
) {
  _ = expect_peak_of_all(rows.map(row => StringCurve(module, row)), inverter)
}

test "the rated power is the peak at any voltage in standard light" {
  field = Field { ..small_field, rows: 3, modules_per_string: each(1, 20, 400) }
  lights = field.lights(Sky(Weather { ..cumulus, cloud_cover: 0.0 }), 0s)
  expect field.rated_power() == expect_peak_of_all(field.solve_strings(lights), limits).power
}
