// The CSV that the commands print. No cell ever needs quotes.
import ./field
import ./strings { StringCurve }
import ./units { Limits }

// Writes a row for each voltage within the limits.
pub fn write_curve<E>(strings: [StringCurve], limits: Limits, write: fn([u8]) fails E) {
  names = List.filled_by(strings.size, at => "string_{at + 1}_a")
  write("voltage_v,power_w,{names.join(",")}\n")

  curve = field.combine(strings, limits)
  for voltage in limits.voltages() {
    currents = strings.map(string => string.current_at(F64(voltage)).to_fixed(4))
    write("{voltage},{curve.power_at(voltage)},{currents.join(",")}\n")
  }
}
