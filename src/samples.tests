// Values that several modules' tests share.
import ./cell { Cell }
import ./strings { Module }

// A typical crystalline silicon cell.
pub const silicon = Cell {
  photocurrent: 9.0,
  saturation_current: 2e-10,
  ideality: 1.0,
  series_resistance: 0.005,
  shunt_resistance: 6.0,
}

pub const panel = Module { cell: silicon, cells: 60, bypass_diodes: 3, diode_drop: 0.5 }

pub type Light = F64 where 0.0 <= it <= 2000.0
