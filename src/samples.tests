// Values that several modules' tests share.
import ./cell { Cell }
import ./field { Field }
import ./power_curve { PowerCurve }
import ./simulation { Run, Sample, Scenario }
import ./sky { Weather }
import ./strings { Module }
import ./tracker { Settings }
import ./units { Limits, Power, Volts }

// A typical crystalline silicon cell.
pub const silicon = Cell {
  photocurrent: 9.0,
  saturation_current: 2e-10,
  ideality: 1.0,
  series_resistance: 0.005,
  shunt_resistance: 6.0,
}

pub const panel = Module { cell: silicon, cells: 60, bypass_diodes: 3, diode_drop: 0.5 }

pub type Light = F64 where 0.0 <= it <= 2000.0

pub const cumulus = Weather {
  sunlight: 1000.0,
  shade_light: 0.25,
  cloud_cover: 0.4,
  cloud_size: 200.0,
  cloud_edge: 10.0,
  wind_speed: 4.0,
  wind_from: 270.0,
  seed: 1,
}

pub const small_field = Field {
  rows: 2,
  modules_per_string: 4,
  module: panel,
  row_pitch: 6.0,
  module_pitch: 1.7,
}

// Half a minute, with a sweep every ten seconds.
pub const short_run = Scenario {
  field: small_field,
  weather: Weather { ..cumulus, cloud_size: 30.0, cloud_edge: 2.0, wind_speed: 1.0 },
  settings: Settings {
    limits: Limits { low: 20, high: 140 },
    step: 2,
    grid_step: 10,
    sweep_interval: 100,
  },
  tick_length: 100ms,
  ticks: 300,
}

pub fn samples_of(scenario: Scenario) -> List<Sample> {
  var run = Run(scenario), samples = List<Sample>()
  while not run.is_over() { samples.push(run.next_sample()) }
  samples
}

// A curve with these powers at 10.0 V, 10.1 V and so on.
pub fn curve_of(powers: [Power]) -> PowerCurve {
  PowerCurve(Limits { low: 10, high: Volts.units(99 + powers.size) }, powers)
}
