// The command line, and the parts of the simulation that it describes.
import cli
import ./cell { Cell, Ideality, Photocurrent, SaturationCurrent, SeriesResistance, ShuntResistance }
import ./field { Count, Field }
import ./ratings { CurrentRating, PowerRating, Ratings }
import ./simulation { Scenario }
import ./sky { Bearing, Elapsed, Fraction, Length, Sunlight, Weather, WindSpeed }
import ./strings { CellCount, DiodeCount, DiodeDrop, Module }
import ./tracker
import ./units { Limits, Voltage, VoltageStep }

// A length of time.
pub type Span = Duration
  where 1ms <= it <= 8760h and it.micros() % 1000 == 0,
    "must be a whole number of milliseconds, from 1ms to 8760h"

pub type PowerRatings = List<PowerRating> where it.size > 0

pub type Command =
  | report(ReportOptions)  // print a timeline, the sweeps, the local peaks and the energy
  | series  // print the power and the tracker's move at every tick, as CSV
  | curve(CurveOptions)  // print each string's current and the field's power by voltage, as CSV
  | size(watts: PowerRatings)  // print the harvest and the clipping at each power rating, as CSV

pub data ReportOptions {
  min_stretch: Span = 1s,  // the shortest stretch on a local peak to list
}

pub data CurveOptions {
  at: Elapsed = 0s,  // the time since the start of the run
}

// Simulates cloud shadows over a solar field, and a tracker that looks for its maximum power.
pub data Options {
  rows: Count = 4,                // rows in the field, each wired as one string
  modules: Count = 20,            // modules per string
  row_pitch: Length = 6.0,        // distance between rows
  module_pitch: Length = 1.7,     // distance between modules in a row
  cells: CellCount = 60,          // cells per module
  bypass_diodes: DiodeCount = 3,  // bypass diodes per module
  diode_drop: DiodeDrop = 0.5,    // a bypass diode's forward voltage

  photocurrent: Photocurrent = 9.0,               // a cell's photocurrent at 1000 W/m2
  saturation_current: SaturationCurrent = 2e-10,  // a cell's diode saturation current
  ideality: Ideality = 1.0,                       // a cell's diode ideality factor
  series_resistance: SeriesResistance = 0.005,    // a cell's series resistance
  shunt_resistance: ShuntResistance = 6.0,        // a cell's shunt resistance

  sunlight: Sunlight = 1000.0,   // irradiance outside the shadows
  shade_light: Fraction = 0.25,  // share of the sunlight that's left in a shadow
  cloud_cover: Fraction = 0.4,   // share of the ground in shadow
  cloud_size: Length = 200.0,    // usual distance from one cloud to the next
  cloud_edge: Length = 10.0,     // usual width of a shadow's soft edge
  wind_speed: WindSpeed = 3.0,   // speed of the shadows
  wind_from: Bearing = 270.0,    // where the wind comes from, clockwise from north
  seed: u64 = 1,                 // chooses the clouds

  min_voltage: Voltage = 250,   // the inverter's lower limit
  max_voltage: Voltage = 750,   // the inverter's upper limit
  max_power: PowerRating?,      // the most power that the inverter takes
  max_current: CurrentRating?,  // the most current that the inverter takes
  step: VoltageStep = 4,        // the tracker's largest move between sweeps
  grid_step: VoltageStep = 20,  // spacing of the voltages that a sweep visits
  sweep_interval: Span = 60s,   // time from the start of one sweep to the next
  recheck: Bool,                // end a sweep at the voltage before it, saved for last if on grid
  tick: Span = 100ms,           // time between the tracker's moves
  duration: Span = 600s,        // length of the run

  command: Command,
}
  where min_voltage <= max_voltage, "--min-voltage is above --max-voltage",
    bypass_diodes == 0 or cells % bypass_diodes == 0, "--cells isn't a multiple of --bypass-diodes",
    max_power is none or command is not :size(_),
    "size takes its ratings as WATTS, and not as --max-power"

pub Options is cli.Cli {
  row_pitch as "--row-pitch METERS"
  module_pitch as "--module-pitch METERS"
  diode_drop as "--diode-drop VOLTS"
  photocurrent as "--photocurrent AMPS"
  saturation_current as "--saturation-current AMPS"
  series_resistance as "--series-resistance OHMS"
  shunt_resistance as "--shunt-resistance OHMS"
  sunlight as "--sunlight W/M2"
  cloud_size as "--cloud-size METERS"
  cloud_edge as "--cloud-edge METERS"
  wind_speed as "--wind-speed M/S"
  wind_from as "--wind-from DEGREES"
  min_voltage as "--min-voltage VOLTS"
  max_voltage as "--max-voltage VOLTS"
  max_power as "--max-power WATTS"
  max_current as "--max-current AMPS"
  step as "--step VOLTS"
  grid_step as "--grid-step VOLTS"
  command as "COMMAND"
}

// Whether every option about the field has its place there.
pub spec fn Options.describes_field(self, field: Field) -> Bool {
  module = field.module
  cell = module.cell
  field.rows == @rows
    and field.modules_per_string == @modules
    and field.row_pitch == @row_pitch
    and field.module_pitch == @module_pitch
    and module.cells == @cells
    and module.bypass_diodes == @bypass_diodes
    and module.diode_drop == @diode_drop
    and cell.photocurrent == @photocurrent
    and cell.saturation_current == @saturation_current
    and cell.ideality == @ideality
    and cell.series_resistance == @series_resistance
    and cell.shunt_resistance == @shunt_resistance
}

pub spec fn Options.describes_weather(self, weather: Weather) -> Bool {
  weather.sunlight == @sunlight
    and weather.shade_light == @shade_light
    and weather.cloud_cover == @cloud_cover
    and weather.cloud_size == @cloud_size
    and weather.cloud_edge == @cloud_edge
    and weather.wind_speed == @wind_speed
    and weather.wind_from == @wind_from
    and weather.seed == @seed
}

pub spec fn Options.describes(self, scenario: Scenario) -> Bool {
  settings = scenario.settings
  @describes_field(scenario.field)
    and @describes_weather(scenario.weather)
    and settings.limits.low == @min_voltage
    and settings.limits.high == @max_voltage
    and scenario.ratings.max_power == @max_power
    and scenario.ratings.max_current == @max_current
    and settings.step == @step
    and settings.grid_step == @grid_step
    and settings.rechecks == @recheck
    and scenario.tick_length == @tick
    and settings.sweep_interval * @tick.micros() == @sweep_interval.micros()
    and scenario.ticks * @tick.micros() == @duration.micros()
}

pub fn Options.field(self) -> Field {
  claim @describes_field(result)

  cell = Cell {
    photocurrent: @photocurrent,
    saturation_current: @saturation_current,
    ideality: @ideality,
    series_resistance: @series_resistance,
    shunt_resistance: @shunt_resistance,
  }

  Field {
    rows: @rows,
    modules_per_string: @modules,
    module: Module { cell, cells: @cells, bypass_diodes: @bypass_diodes, diode_drop: @diode_drop },
    row_pitch: @row_pitch,
    module_pitch: @module_pitch,
  }
}

pub fn Options.weather(self) -> Weather {
  claim @describes_weather(result)

  Weather {
    sunlight: @sunlight,
    shade_light: @shade_light,
    cloud_cover: @cloud_cover,
    cloud_size: @cloud_size,
    cloud_edge: @cloud_edge,
    wind_speed: @wind_speed,
    wind_from: @wind_from,
    seed: @seed,
  }
}

pub fn Options.limits(self) -> Limits { Limits { low: @min_voltage, high: @max_voltage } }

// Fails if the options that time a run don't fit together. A single curve doesn't depend on them.
pub fn Options.scenario(self) -> Scenario {
  claim if succeeds { @describes(result) }

  // A sweep takes a tick for each voltage of its grid and for a recheck, and has to leave one more.
  spec tick = @tick.micros()
  spec grid_gaps = (@max_voltage - @min_voltage).units / @grid_step.units
  claim succeeds
    == (@duration.micros() % tick == 0
      and @sweep_interval.micros() % tick == 0
      and @sweep_interval.micros() / tick >= grid_gaps + if @recheck { 3 } else { 2 })

  ticks = @whole_ticks(@duration) else fail invalid("--duration isn't a multiple of --tick")
  sweep_interval =
    @whole_ticks(@sweep_interval) else fail invalid("--sweep-interval isn't a multiple of --tick")
  sweep_ticks = tracker.longest_sweep(@limits(), @grid_step, @recheck)
  if sweep_interval <= sweep_ticks {
    fail invalid("--sweep-interval has to be longer than a sweep, which takes {sweep_ticks} ticks")
  }

  Scenario {
    field: @field(),
    weather: @weather(),
    settings: tracker.Settings {
      limits: @limits(),
      step: @step,
      grid_step: @grid_step,
      sweep_interval,
      rechecks: @recheck,
    },
    tick_length: @tick,
    ticks,
    ratings: Ratings { max_power: @max_power, max_current: @max_current },
  }
}

fn Options.whole_ticks(self, span: Span) -> Size? {
  if span.micros() % @tick.micros() == 0 { span / @tick } else { none }
}

fn invalid(message: LogLine) -> cli.Error { cli.invalid("shadesim", message) }
