// A field of modules. Each row runs from west to east and is wired as one string, and the strings
// are in parallel.
import ./cell { Irradiance, standard_irradiance }
import ./power_curve { OperatingPoint, PowerCurve }
import ./sky { Elapsed, Length, Sky }
import ./strings { Module, StringCurve }
import ./units { Limits, Power, Voltage, Volts, Watts, widest_limits }

pub type Count = Int where 1 <= it <= 10_000

pub data Field {
  rows: Count,
  modules_per_string: Count,
  module: Module,
  row_pitch: Length,     // in meters, from one row to the next one north
  module_pitch: Length,  // in meters, from one module to the next one east
}

// The light on each module of each row.
pub fn Field.lights(self, sky: Sky, time: Elapsed) -> List<List<Irradiance>> {
  claim result.size == @rows and every row in result { row.size == @modules_per_string }

  List.filled_by(@rows, row => List.filled_by(@modules_per_string, place => {
    sky.light_at(F64(place) * @module_pitch, F64(row) * @row_pitch, time)
  }))
}

pub fn Field.solve_strings(self, lights: [List<Irradiance>]) -> List<StringCurve> {
  claim result.size == lights.size
  claim every at, row in lights { identical(result[at], StringCurve(@module, row)) }

  lights.map(row => StringCurve(@module, row))
}

spec fn total_current(strings: [StringCurve], volts: F64) -> F64 {
  claim if every string in strings { string.is_open_at(volts) } { result == 0.0 }

  last = strings.last() else return 0.0
  last.added_to(total_current(strings[..strings.size - 1], volts), volts)
}

// What the strings give at one voltage, which has nothing to do with any limits.
pub spec fn power_of(strings: [StringCurve], voltage: Voltage) -> Power {
  to_power(F64(voltage) * total_current(strings, F64(voltage)))
}

// Strings in parallel share one voltage, and their currents add up.
pub fn combine(strings: [StringCurve], limits: Limits) -> PowerCurve {
  claim result.limits == limits
  claim every voltage: Voltage {
    if limits.has(voltage) { result.power_at(voltage) == power_of(strings, voltage) }
  }

  voltages = limits.voltages().map(voltage => F64(voltage))
  var currents = List.filled(voltages.size, 0.0)
  for done, string in strings {
    invariant currents.size == voltages.size
    invariant every at, volts in voltages {
      identical(currents[at], total_current(strings[..done], volts))
    }

    string.add_currents(voltages, edit currents)
  }

  PowerCurve(limits, List.filled_by(voltages.size, at => to_power(voltages[at] * currents[at])))
}

// Whether the strings give no more at any voltage from 0 to 10000 V, and less at every lower one.
pub spec fn is_peak_at_any_voltage(strings: [StringCurve], peak: OperatingPoint) -> Bool {
  peak.power == power_of(strings, peak.voltage) and every voltage: Voltage {
    power_of(strings, voltage) <= peak.power
      and if voltage < peak.voltage { power_of(strings, voltage) < peak.power }
  }
}

// The strings' highest point within the widest limits, where the lowest voltage wins a tie. `curve`
// is theirs within the inverter's limits, so only the voltages on either side need working out.
pub fn peak_at_any_voltage(strings: [StringCurve], curve: PowerCurve) -> OperatingPoint {
  proved require every voltage: Voltage {
    if curve.limits.has(voltage) { curve.power_at(voltage) == power_of(strings, voltage) }
  }

  claim is_peak_at_any_voltage(strings, result)
  claim result.power >= curve.global_peak().power

  top = top_voltage(strings)
  below = combine(strings, Limits { low: 0, high: min(curve.limits.low, top) }).global_peak()
  within = curve.global_peak()
  above = combine(strings, Limits { low: min(curve.limits.high, top), high: top }).global_peak()

  best = if within.power > below.power { within } else { below }
  if above.power > best.power { above } else { best }
}

// The field's power at any voltage with 1000 W/m² on every module.
pub fn Field.rated_power(self) -> Power {
  string = StringCurve(@module, List.filled(@modules_per_string, standard_irradiance))
  combine(List.filled(@rows, string), widest_limits).global_peak().power
}

// The highest voltage that's worth trying, since no string gives any current past open circuit.
fn top_voltage(strings: [StringCurve]) -> Voltage {
  claim every voltage: Voltage {
    if voltage > result { power_of(strings, voltage) == 0 }
  }

  var top: Voltage = 0
  for done, string in strings {
    invariant top == widest_limits.high
      or every earlier in strings[..done] { earlier.is_open_at(F64(top)) }

    while top < widest_limits.high and not string.is_open_at(F64(top)) {
      invariant top == widest_limits.high
        or every earlier in strings[..done] { earlier.is_open_at(F64(top)) }

      top = min(top + 1, widest_limits.high)
    }
  }

  prove every voltage: Voltage {
    if voltage > top { total_current(strings, F64(voltage)) == 0.0 }
  }

  top
}

fn to_power(watts: F64) -> Power {
  milliwatts = (watts * 1000.0).round().to_int() else panic("a field's power is finite")
  Watts.units(milliwatts)
}
