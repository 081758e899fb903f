// Values that several modules' tests share.
import ./cell { Cell }
import ./sky { Weather }
import ./strings { Module }

// A typical crystalline silicon cell.
pub const silicon = Cell {
  photocurrent: 9.0,
  saturation_current: 2e-10,
  ideality: 1.0,
  series_resistance: 0.005,
  shunt_resistance: 6.0,
}

pub const panel = Module { cell: silicon, cells: 60, bypass_diodes: 3, diode_drop: 0.5 }

pub type Light = F64 where 0.0 <= it <= 2000.0

pub const cumulus = Weather {
  sunlight: 1000.0,
  shade_light: 0.25,
  cloud_cover: 0.4,
  cloud_size: 200.0,
  cloud_edge: 10.0,
  wind_speed: 4.0,
  wind_from: 270.0,
  seed: 1,
}
