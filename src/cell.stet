// One solar cell at 25 °C, by the single-diode model:
//
//     I = photocurrent - saturation_current * (exp(u / (ideality * kT/q)) - 1) - u / shunt_resistance
//
// where u = V + I * series_resistance is the voltage across the junction.
import extra/dual { Dual, Elementary }

// The ranges are far wider than any real cell needs. They keep every exponential finite.
pub type Photocurrent = F64 where 0.001 <= it <= 1000.0
pub type SaturationCurrent = F64 where 1e-40 <= it <= 0.001
pub type Ideality = F64 where 0.5 <= it <= 10.0
pub type SeriesResistance = F64 where 0.0 <= it <= 100.0
pub type ShuntResistance = F64 where 0.001 <= it <= 1e9

// In W/m².
pub type Irradiance = F64

// Currents are in amperes, and resistances in ohms.
pub data Cell {
  photocurrent: Photocurrent,  // under the standard irradiance
  saturation_current: SaturationCurrent,
  ideality: Ideality,
  series_resistance: SeriesResistance,
  shunt_resistance: ShuntResistance,
}

pub const standard_irradiance = 1000.0
const thermal_voltage = 1.380649e-23 * 298.15 / 1.602176634e-19  // kT/q at 25 °C

// The voltage at which the cell carries `current`. It's negative if the light can't supply that.
pub fn Cell.voltage_at(self, light: Irradiance, current: F64) -> F64 {
  junction = @solve_junction(1.0, 0.0, @photocurrent_in(light) - current)
  junction - current * @series_resistance
}

pub fn Cell.current_at(self, light: Irradiance, voltage: F64) -> F64 {
  photocurrent = @photocurrent_in(light)
  junction = @solve_junction(@series_resistance, 1.0, voltage + photocurrent * @series_resistance)
  photocurrent - @lost_current(junction)
}

pub fn Cell.photocurrent_in(self, light: Irradiance) -> F64 {
  @photocurrent * light / standard_irradiance
}

// The rise in junction voltage that multiplies the diode's current by e.
fn Cell.diode_voltage(self) -> F64 { @ideality * thermal_voltage }

// The current that flows through the diode and the shunt, and so never leaves the cell.
fn Cell.lost_current<T: Elementary>(self, junction: T) -> T {
  @saturation_current * ((junction / @diode_voltage()).exp() - 1.0) + junction / @shunt_resistance
}

// Finds the junction voltage u at which `loss_weight * lost_current(u) + voltage_weight * u` equals
// `target`. The diode equation takes that form whether the current or the voltage is known.
fn Cell.solve_junction(self, loss_weight: F64, voltage_weight: F64, target: F64) -> F64 {
  // The left side is rising and convex, so from above the root Newton's method falls straight to
  // it. Leaving out either its linear or its exponential term gives such a start.
  diode_scale = loss_weight * @saturation_current
  linear_slope = loss_weight / @shunt_resistance + voltage_weight
  var junction = if diode_scale == 0.0 {
    target / linear_slope
  } else if target > 0.0 {
    min(target / linear_slope, @diode_voltage() * (target / diode_scale).log1p())
  } else {
    min((target + diode_scale) / linear_slope, 0.0)
  }

  for _ in 0..100 {
    [u] = Dual.variables([junction])
    excess = loss_weight * @lost_current(u) + voltage_weight * u - target
    fall = excess.v / excess.d[0]
    junction -= fall

    // Convergence is quadratic, so the error that's left is far smaller than this last step.
    if fall <= 1e-7 * @diode_voltage() * (1.0 + junction.abs()) { return junction }
  }

  panic("Newton's method converges on a convex function")
}
