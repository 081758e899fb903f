// The CSV that the commands print. No cell ever needs quotes.
import ./field
import ./meter { percent, watt_hours }
import ./ratings { PowerRating }
import ./simulation { Run, Sample, Scenario }
import ./sizing
import ./strings { StringCurve }
import ./units { Limits, seconds }

// Writes a row for each tick, as the run goes.
pub fn write_series<E>(scenario: Scenario, write: fn([u8]) fails E) {
  has_usable = scenario.ratings.has_any()
  write("time_s,light_w_m2,move,voltage_v,harvested_w,available_w,best_voltage_v,local_peak_v")
  write(if has_usable { ",usable_w\n" } else { "\n" })
  var run = Run(scenario)
  while not run.is_over() { write(series_row(run.next_sample(), has_usable)) }
}

fn series_row(sample: Sample, has_usable: Bool) -> Text {
  local_peak = if sample.local_peak is some(peak) { "{peak.voltage}" } else { "" }
  usable = if has_usable { ",{sample.usable.power}" } else { "" }
  "{seconds(sample.time)},{sample.mean_light.to_fixed(1)},{sample.move.label},{sample.voltage},"
    + "{sample.harvested},{sample.available.power},{sample.available.voltage},{local_peak}{usable}\n"
}

// Writes a row for each voltage within the limits.
pub fn write_curve<E>(strings: [StringCurve], limits: Limits, write: fn([u8]) fails E) {
  names = List.filled_by(strings.size, at => "string_{at + 1}_a")
  write("voltage_v,power_w,{names.join(",")}\n")

  curve = field.combine(strings, limits)
  for voltage in limits.voltages() {
    currents = strings.map(string => string.current_at(F64(voltage)).to_fixed(4))
    write("{voltage},{curve.power_at(voltage)},{currents.join(",")}\n")
  }
}

// Writes a row for each power rating.
pub fn write_sizes<E>(scenario: Scenario, max_powers: [PowerRating], write: fn([u8]) fails E) {
  write("max_power_w,dc_ac_ratio,harvested_wh,clipped_wh,clipped_percent,clipped_s\n")

  rated_power = scenario.field.rated_power()
  for trial in sizing.compare(scenario, max_powers) {
    cells: List<Text> = [
      "{trial.max_power}",
      (F64(rated_power) / F64(trial.max_power)).to_fixed(2),
      watt_hours(trial.harvested, scenario.tick_length).to_fixed(3),
      watt_hours(trial.clipped, scenario.tick_length).to_fixed(3),
      if trial.available > 0 { percent(trial.clipped, trial.available).to_fixed(2) } else { "" },
      "{seconds(scenario.tick_length * trial.clipped_ticks)}",
    ]

    write("{cells.join(",")}\n")
  }
}
