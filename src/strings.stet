// The current-voltage curve of a string: modules in series, each in its own light.
import ./cell { Cell, Irradiance }

pub type CellCount = Int where 1 <= it <= 1000
pub type DiodeCount = Int where 0 <= it <= 1000
pub type DiodeDrop = F64 where 0.0 <= it <= 10.0

// Cells in series. Each bypass diode spans an equal share of them.
pub data Module {
  cell: Cell,
  cells: CellCount,
  bypass_diodes: DiodeCount,
  diode_drop: DiodeDrop,  // the voltage across a bypass diode that's conducting
}

// A module's light is even, so its diodes all conduct together, and hold it at this voltage.
fn Module.bypassed_voltage(self) -> F64 { -F64(@bypass_diodes) * @diode_drop }

// The string current from which a module in this light is bypassed.
fn Module.bypass_current(self, light: Irradiance) -> F64 {
  if @bypass_diodes == 0 { return F64.infinity() }
  @cell.current_at(light, @bypassed_voltage() / F64(@cells))
}

// The modules of a string that are in the same light, which only need solving once.
data Group { light: Irradiance, count: F64, bypass_current: F64 }

data Point { voltage: F64, current: F64 }

data Circuit { module: Module, groups: List<Group> }

fn Circuit.point_at(self, current: F64) -> Point {
  var voltage = 0.0
  for group in @groups {
    voltage += group.count
      * if current > 0.0 and current >= group.bypass_current {
        @module.bypassed_voltage()
      } else {
        F64(@module.cells) * @module.cell.voltage_at(group.light, current)
      }
  }

  Point { voltage, current }
}

// Adds the points after `from`, up to `to`, that bring straight lines within `tolerance` amperes of
// the curve. No bypass diode may switch between the two. The curve is then concave, so it's nowhere
// more than twice as far from a chord as it is in the middle.
fn Circuit.trace(self, from: Point, to: Point, tolerance: F64, edit points: List<Point>) {
  if from.current - to.current > tolerance {
    middle = @point_at((from.current + to.current) / 2.0)
    if to.voltage > from.voltage
        and middle.current - chord_current(from, to, middle.voltage) > tolerance / 2.0 {
      @trace(from, middle, tolerance, edit points)
      return @trace(middle, to, tolerance, edit points)
    }
  }

  points.push(to)
}

fn chord_current(from: Point, to: Point, voltage: F64) -> F64 {
  share = (voltage - from.voltage) / (to.voltage - from.voltage)
  from.current + share * (to.current - from.current)
}

// How far a curve may be from the exact one, as a share of its brightest module's photocurrent.
const relative_tolerance = 1e-4

// Points in order of rising voltage, from short circuit or below to open circuit.
pub type StringCurve { points: List<Point> }

// Solves a string that has one module for each of `lights`.
pub fn StringCurve.new(module: Module, lights: [Irradiance]) -> StringCurve {
  require not lights.is_empty()

  var groups = List<Group>()
  for alike in lights.sorted_by(light => -light).chunks_by(light => light) {
    light = alike[0]
    groups.push(Group {
      light,
      count: F64(alike.size),
      bypass_current: module.bypass_current(light),
    })
  }

  // No module has a positive voltage at this current, so the curve that matters is all below it.
  top_current = module.cell.photocurrent_in(groups[0].light)
  corners = groups.map(group => group.bypass_current).filter(current => 0.0 < current < top_current)

  circuit = Circuit { module, groups }
  var points: List<Point> = [circuit.point_at(top_current)]
  for current in corners + [0.0] {
    from = points[points.size - 1]
    circuit.trace(from, circuit.point_at(current), relative_tolerance * top_current, edit points)
  }

  StringCurve { points }
}

// Whether the string gives no current from this voltage up.
pub fn StringCurve.is_open_at(self, voltage: F64) -> Bool {
  claim result == every point in @points { point.voltage <= voltage }

  for point in reverse @points {
    if not (point.voltage <= voltage) { return false }
  }

  true
}

// The first of the points from `from` on that's above the voltage, or else the number of points.
spec fn StringCurve.point_above(self, voltage: F64, from: Int) -> Int {
  decreases @points.size - from
  claim result >= from
  claim if from >= 0 and every point in @points { point.voltage <= voltage } {
    result >= @points.size
  }

  if 0 <= from < @points.size and @points[from].voltage <= voltage {
    @point_above(voltage, from + 1)
  } else {
    from
  }
}

// A total, once the string's current at this voltage has been added to it.
pub spec fn StringCurve.added_to(self, total: F64, voltage: F64) -> F64 {
  next = @point_above(voltage, 1)
  if next >= @points.size { return total }
  total + chord_current(@points[next - 1], @points[next], voltage)
}

// Adds the string's current at each of `voltages` to the total in the same position. The voltages
// must be rising, and not negative. From open circuit up, a blocking diode stops all current.
pub fn StringCurve.add_currents(self, voltages: [F64], edit totals: [F64]) {
  require voltages.size == totals.size
  proved require every i in 0..voltages.size {
    every j in i + 1..voltages.size { voltages[i] <= voltages[j] }
  }

  claim every at, voltage in voltages {
    identical(totals[at], @added_to((old totals)[at], voltage))
  }

  var next = 1
  for at, voltage in voltages {
    invariant every i in at..voltages.size {
      @point_above(voltages[i], 1) == @point_above(voltages[i], next)
    }

    while next < @points.size and @points[next].voltage <= voltage {
      invariant every i in at..voltages.size {
        @point_above(voltages[i], 1) == @point_above(voltages[i], next)
      }

      next += 1
    }

    if next == @points.size { return }
    totals[at] += chord_current(@points[next - 1], @points[next], voltage)
  }
}

pub fn StringCurve.current_at(self, voltage: F64) -> F64 {
  var total = [0.0]
  @add_currents([voltage], edit total)
  total[0]
}
