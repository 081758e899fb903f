// A slow, plain model of a string, which only uses bisection and calls none of the program's code.
import ./cell { Cell }
import ./strings { Module }

// Finds where a falling function crosses zero. Returns `low` if it's already below zero there.
fn bisect(low: F64, high: F64, falling: fn(F64) -> F64) -> F64 {
  var below = low, above = high
  for _ in 0..60 {
    middle = (below + above) / 2.0
    if falling(middle) > 0.0 { below = middle } else { above = middle }
  }

  below
}

// The current that the textbook equation gives, less the current that's said to flow. It falls as
// the voltage or the current rises, and is zero on the cell's curve.
pub fn imbalance(cell: Cell, light: F64, voltage: F64, current: F64) -> F64 {
  junction = voltage + current * cell.series_resistance
  kt_over_q = 1.380649e-23 * 298.15 / 1.602176634e-19
  diode = cell.saturation_current * (junction / (cell.ideality * kt_over_q)).expm1()
  cell.photocurrent * light / 1000.0 - diode - junction / cell.shunt_resistance - current
}

fn module_voltage(module: Module, light: F64, current: F64) -> F64 {
  cell_voltage = bisect(-1e6, 50.0, voltage => imbalance(module.cell, light, voltage, current))
  if module.bypass_diodes == 0 { return F64(module.cells) * cell_voltage }
  cells_per_diode = F64(module.cells) / F64(module.bypass_diodes)
  F64(module.bypass_diodes) * max(cells_per_diode * cell_voltage, -module.diode_drop)
}

pub fn string_current(module: Module, lights: [F64], voltage: F64) -> F64 {
  bisect(0.0, 2.0 * module.cell.photocurrent, current => {
    lights.sum(light => module_voltage(module, light, current)) - voltage
  })
}
