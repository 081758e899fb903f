// Reads what the commands print into records, so that no test has to count columns.

fn number(cell: Str) -> F64 { cell.to_float() else panic("{cell} isn't a number") }

// A row of CSV, whose cells are found by their headings.
data Row { cells: Map<Text, Text> }

fn Row.text(self, heading: Str) -> Text { @cells.get(heading) else panic("there's no {heading}") }

fn Row.number(self, heading: Str) -> F64 { number(@text(heading)) }

// It's none if the cell is empty, or there's no such column.
fn Row.any_number(self, heading: Str) -> F64? {
  cell = try @cells.get(heading)
  if cell == "" { none } else { number(cell) }
}

fn csv_rows(csv: Str) -> List<Row> {
  lines = csv.lines().map(line => line.split(',').map(cell => "{cell}"))
  headings = lines[0]
  expect lines.all(cells => cells.size == headings.size)
  lines[1..].map(cells => Row {
    cells: Map.of_pairs(List.filled_by(headings.size, at => (headings[at], cells[at]))),
  })
}

pub data CurvePoint { volts: F64, watts: F64, string_amps: List<F64> }

pub fn read_curve(csv: Str) -> List<CurvePoint> {
  csv_rows(csv).map(row => CurvePoint {
    volts: row.number("voltage_v"),
    watts: row.number("power_w"),
    string_amps: List.filled_by(row.cells.size - 2, at => row.number("string_{at + 1}_a")),
  })
}

pub data Tick {
  time: F64,
  light: F64,
  move: Text,
  volts: F64,
  harvested: F64,
  available: F64,
  best_volts: F64,
  local_peak_volts: F64?,
  usable: F64?,
}

pub fn Tick.is_stuck(self) -> Bool { @local_peak_volts is not none }

pub fn Tick.is_clipped(self) -> Bool { @usable is some(watts) and watts != @available }

pub fn read_series(csv: Str) -> List<Tick> {
  csv_rows(csv).map(row => Tick {
    time: row.number("time_s"),
    light: row.number("light_w_m2"),
    move: row.text("move"),
    volts: row.number("voltage_v"),
    harvested: row.number("harvested_w"),
    available: row.number("available_w"),
    best_volts: row.number("best_voltage_v"),
    local_peak_volts: row.any_number("local_peak_v"),
    usable: row.any_number("usable_w"),
  })
}

// Figures that tests compare digit for digit stay as text, here and below.
pub data SizeRow {
  max_power: Text,
  harvested_wh: Text,
  clipped_wh: Text,
  clipped_percent: Text,
  clipped_seconds: F64,
}

pub fn read_sizes(csv: Str) -> List<SizeRow> {
  csv_rows(csv).map(row => SizeRow {
    max_power: row.text("max_power_w"),
    harvested_wh: row.text("harvested_wh"),
    clipped_wh: row.text("clipped_wh"),
    clipped_percent: row.text("clipped_percent"),
    clipped_seconds: row.number("clipped_s"),
  })
}

// A report's parts, in order.
type Part = timeline | sweeps | stretches | energy

// The cells on each line of a part, below its title. Two or more spaces separate them.
fn lines_of(report: Str, part: Part) -> List<List<Text>> {
  report.split_text("\n\n").list()[Int(part)].lines()[1..].map(line => {
    line.split_text("  ").map(cell => "{cell.trim()}").filter(cell => cell != "")
  })
}

pub data TimelineRow { start: Text, available: F64, harvested: F64, events: List<Text> }

pub fn read_timeline(report: Str) -> List<TimelineRow> {
  lines_of(report, :timeline)[1..].map(cells => {
    [start, available, harvested, _bar, ..] = cells else panic("{cells} has a bar")
    TimelineRow {
      start,
      available: number(available),
      harvested: number(harvested),
      events: cells[4..].flat_map(events => events.split_text(", ").map(event => "{event}")),
    }
  })
}

pub data SweepRow {
  start: Text,
  length: Text,
  visited: Text,
  best_volts: Text,
  best_watts: Text,
  lost: Text,
}

pub fn read_sweeps(report: Str) -> List<SweepRow> {
  lines_of(report, :sweeps)[1..].map(cells => {
    [start, length, visited, best_volts, best_watts, lost] = cells else panic("{cells} is a sweep")
    SweepRow { start, length, visited, best_volts, best_watts, lost }
  })
}

pub data StretchRow { start: Text, length: Text, local_volts: Text, lost: Text }

// The table's rows, and the lines under it.
pub data Stretches { listed: List<StretchRow> = [], notes: List<Text> = [] }

pub fn read_stretches(report: Str) -> Stretches {
  lines = lines_of(report, :stretches)
  expect lines[0][..2] == ["From s", "For s"]

  var stretches = Stretches {}
  for cells in lines[1..] {
    if stretches.notes.is_empty() and cells is [start, length, local_volts, _, _, _, lost] {
      stretches.listed.push(StretchRow { start, length, local_volts, lost })
    } else {
      stretches.notes.push(cells.join("  "))
    }
  }

  stretches
}

pub data EnergyRow { name: Text, energy: Text, share: Text }

pub fn read_energy(report: Str) -> List<EnergyRow> {
  lines_of(report, :energy).map(cells => {
    [name, energy, share] = cells else panic("{cells} is a line of energy")
    EnergyRow { name, energy, share }
  })
}

pub fn energy_row(report: Str, name: Str) -> EnergyRow {
  read_energy(report).first_where(row => row.name == name) else panic("there's no {name}")
}
