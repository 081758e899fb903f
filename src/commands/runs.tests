// Runs that the tests of several commands share.
import /src/cell { Cell }
import /src/model
import /src/sky { Sky, Weather }
import /src/strings { Module }

// A shadow's edge leaves the tracker on a local peak from 46 s until the sweep at 60 s.
pub const stuck_run =
  "--rows 1 --modules 4 --cloud-size 30 --cloud-edge 2 --wind-speed 0.2 --seed 2 "
    + "--min-voltage 20 --max-voltage 140 --step 3 --grid-step 10 "
    + "--tick 500ms --sweep-interval 30s --duration 80s"

// Two minutes in which both ratings clip, and the tracker sits on a local peak.
pub const rated_run = "--max-current 30.4 --sunlight 1100 --min-voltage 400 --max-voltage 700 "
  + "--grid-step 100 --step 20 --tick 5s --sweep-interval 120s --duration 120s"

// A shadow stands still, and the tracker settles on a hill of 1285 W beside one of 1464 W.
pub const two_hills = "--rows 1 --modules 8 --wind-speed 0 --cloud-size 30 --cloud-edge 5 --seed 5 "
  + "--min-voltage 100 --max-voltage 300 --grid-step 160 --step 10"

// The second sweep's recheck loses, and the third's wins.
pub const rechecked_run = "--recheck --sunlight 950 --grid-step 100 --step 53 --tick 3s "
  + "--sweep-interval 33s --duration 96s"

// No option has its default here. Shadows' edges cross the field, so each string has its own curve.
pub const unusual_run = "--rows 3 --modules 4 --row-pitch 4 --module-pitch 2.2 "
  + "--cells 36 --bypass-diodes 2 --diode-drop 0.8 --photocurrent 6 --saturation-current 5e-8 "
  + "--ideality 1.3 --series-resistance 0.008 --shunt-resistance 3 "
  + "--sunlight 900 --shade-light 0.15 --cloud-cover 0.55 --cloud-size 25 --cloud-edge 4 "
  + "--wind-speed 0.7 --wind-from 200 --seed 4 --min-voltage 12 --max-voltage 85 "
  + "--step 2.5 --grid-step 9 --sweep-interval 10s --tick 250ms --duration 25s"

const unusual_module = Module {
  cell: Cell {
    photocurrent: 6.0,
    saturation_current: 5e-8,
    ideality: 1.3,
    series_resistance: 0.008,
    shunt_resistance: 3.0,
  },
  cells: 36,
  bypass_diodes: 2,
  diode_drop: 0.8,
}

pub const unusual_weather = Weather {
  sunlight: 900.0,
  shade_light: 0.15,
  cloud_cover: 0.55,
  cloud_size: 25.0,
  cloud_edge: 4.0,
  wind_speed: 0.7,
  wind_from: 200.0,
  seed: 4,
}

// The light on that run's modules, by rows from the south.
pub fn unusual_lights(sky: Sky, time: Duration) -> List<List<F64>> {
  [0.0, 4.0, 8.0].map(north => [0.0, 2.2, 4.4, 6.6].map(east => sky.light_at(east, north, time)))
}

pub fn unusual_currents(lights: [List<F64>], volts: F64) -> List<F64> {
  lights.map(row => model.string_current(unusual_module, row, volts))
}

// How far a string's current may be from the model's: 0.01% of the photocurrent in full sun.
pub const amp_tolerance = 1e-4 * 6.0 * 0.9
