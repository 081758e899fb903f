import ./model { imbalance }
import ./samples { Light, silicon }

type Current = F64 where 0.0 <= it <= 2000.0
type Voltage = F64 where -10.0 <= it <= 1.0

test "a silicon cell has the textbook open-circuit voltage and short-circuit current" {
  // kT/q * ln(9 A / 2e-10 A) is 0.6302 V, and the shunt takes 0.3 mV of that.
  expect silicon.voltage_at(1000.0, 0.0).is_near(0.6299, 0.0001)
  expect silicon.current_at(1000.0, 0.0).is_near(9.0 * 6.0 / 6.005, 1e-6)
}

test "a dark cell gives nothing, and current forced through it takes the shunt" {
  expect silicon.voltage_at(0.0, 0.0) == 0.0
  expect silicon.voltage_at(0.0, 2.0).is_near(-2.0 * 6.005, 1e-6)
}

test "a series resistance of zero may have either sign" {
  ideal = Cell { ..silicon, series_resistance: each(0.0, -0.0) }
  expect imbalance(ideal, 1000.0, 0.5, ideal.current_at(1000.0, 0.5)).is_near(0.0, 1e-6)
}

test "any cell's voltage solves the diode equation" (cell: Cell, light: Light, current: Current) {
  voltage = cell.voltage_at(light, current)
  margin = 1e-6 * (1.0 + voltage.abs())
  expect imbalance(cell, light, voltage - margin, current) >= 0.0
  expect imbalance(cell, light, voltage + margin, current) <= 0.0
}

test "any cell's current solves the diode equation" (cell: Cell, light: Light, voltage: Voltage) {
  current = cell.current_at(light, voltage)
  margin = 1e-6 * (1.0 + current.abs())
  expect imbalance(cell, light, voltage, current - margin) >= 0.0
  expect imbalance(cell, light, voltage, current + margin) <= 0.0
}
