import ./model
import ./samples { Light, panel, silicon }

type Lights = List<Light> where 1 <= it.size <= 6

// A voltage, as a percentage of the open-circuit voltage.
type Percent = Int where 0 <= it <= 110

fn StringCurve.open_circuit_voltage(self) -> F64 { @points[@points.size - 1].voltage }

fn expect_model_current(module: Module, lights: [F64], percent: Int) {
  curve = StringCurve(module, lights)
  voltage = curve.open_circuit_voltage() * F64(percent) / 100.0
  brightest = lights.max_by(light => light) else panic("a string has a module")
  tolerance = 1e-4 * module.cell.photocurrent * brightest / 1000.0 + 1e-9
  expect curve.current_at(voltage).is_near(model.string_current(module, lights, voltage), tolerance)
}

test "an evenly lit string adds up its cells' voltages" {
  curve = StringCurve(panel, [1000.0; 10])
  expect curve.open_circuit_voltage().is_near(600.0 * 0.6299, 0.06)
  expect curve.current_at(0.0).is_near(8.9925, 0.001)
  expect curve.current_at(378.0) == 0.0
}

test "a shaded module is bypassed at low voltage, and limits the current at high voltage" {
  curve = StringCurve(panel, [1000.0, 200.0, 1000.0])
  expect curve.current_at(50.0).is_near(8.9, 0.1)
  expect curve.current_at(100.0).is_near(1.75, 0.05)
}

test "without bypass diodes, a shaded module limits the current at every voltage" {
  curve = StringCurve(Module { ..panel, bypass_diodes: 0 }, [1000.0, 200.0, 1000.0])
  expect curve.current_at(0.0).is_near(2.0, 0.01)
}

test "a dark string gives nothing" {
  curve = StringCurve(panel, [0.0, 0.0])
  expect curve.open_circuit_voltage() == 0.0
  expect curve.current_at(each(0.0, 10.0)) == 0.0
}

test "no bypass diode conducts at open circuit, however small its drop" {
  expect StringCurve(Module { ..panel, diode_drop: 5e-324 }, [0.0]).open_circuit_voltage() == 0.0
}

test "a string across a shadow's edge matches the model all along its curve" {
  module = Module { ..panel, bypass_diodes: each(0, 1, 3), diode_drop: each(0.0, 0.5) }
  for percent in 0..=105 by 3 {
    expect_model_current(module, [1000.0, 980.0, 600.0, 250.0, 250.0, 0.0], percent)
  }
}

test "a string of silicon modules matches the model" (lights: Lights, percent: Percent) {
  expect_model_current(panel, lights, percent)
}

test "a string of any modules matches the model" (
  module: Module,
  lights: Lights,
  percent: Percent,
) {
  expect_model_current(module, lights, percent)
}
