// Cloud shadows: a fixed pattern of noise, which the wind carries over the ground.
import extra/perlin
import ./cell { Irradiance }

pub type Sunlight = F64 where 0.0 <= it <= 2000.0
pub type Fraction = F64 where 0.0 <= it <= 1.0
pub type Length = F64 where 0.1 <= it <= 100_000.0
pub type WindSpeed = F64 where 0.0 <= it <= 200.0
pub type Bearing = F64 where 0.0 <= it <= 360.0

// Further out than a year, the noise's coordinates would begin to lose their precision.
pub type Elapsed = Duration where 0s <= it <= 8760h, "must be from 0s to 8760h"

// Lengths are in meters.
pub data Weather {
  sunlight: Sunlight,     // in W/m², outside the shadows
  shade_light: Fraction,  // the share of that which is left inside them
  cloud_cover: Fraction,  // the share of the ground that's in shadow
  cloud_size: Length,     // the usual distance from one cloud to the next
  cloud_edge: Length,     // the usual distance over which a shadow fades out
  wind_speed: WindSpeed,  // in m/s
  wind_from: Bearing,     // in degrees clockwise from north
  seed: u64,
}

// The ground is in shadow where the noise is above `threshold`. The light fades over a range of
// noise values that's `edge_width` wide, and centered there.
pub type Sky {
  weather: Weather,
  noise: perlin.Noise,
  threshold: F64,
  edge_width: F64,
  wind_east: F64,
  wind_north: F64,
}

// Three octaves make cumulus: distinct clouds with ragged outlines.
const octaves = 3

// The noise's mean slope per grid spacing, with those octaves. It was measured.
const mean_slope = 3.2

pub fn Sky.new(weather: Weather) -> Sky {
  noise = perlin.Noise { grid_spacing: weather.cloud_size, seed: weather.seed, octaves }
  bearing = weather.wind_from.to_radians()
  Sky {
    weather,
    noise,
    threshold: threshold_for(noise, weather.cloud_cover),
    edge_width: mean_slope * weather.cloud_edge / weather.cloud_size,
    wind_east: -weather.wind_speed * bearing.sin(),
    wind_north: -weather.wind_speed * bearing.cos(),
  }
}

// The value that the noise exceeds on `cover` of the ground. Noise isn't spread evenly over its
// range, so this takes a survey.
fn threshold_for(noise: perlin.Noise, cover: Fraction) -> F64 {
  if cover == 0.0 { return F64.infinity() }
  if cover == 1.0 { return -F64.infinity() }

  side = 64
  spacing = 1.618 * noise.grid_spacing  // This keeps the survey off the noise's own grid.
  survey = List
    .filled_by(side * side, at => noise.sample(F64(at % side) * spacing, F64(at / side) * spacing))
    .sorted_by(value => -value)
  survey[(cover * F64(survey.size)).floor().to_int() else panic("the cover is a fraction")]
}

// The light at a place, which is given in meters from the origin.
pub fn Sky.light_at(self, east: F64, north: F64, time: Elapsed) -> Irradiance {
  seconds = time.float_seconds()
  density = @noise.sample(east - @wind_east * seconds, north - @wind_north * seconds)
  depth = (0.5 + (density - @threshold) / @edge_width).clamp(0.0, 1.0)
  shadow = depth * depth * (3.0 - 2.0 * depth)
  @weather.sunlight * (1.0 - shadow * (1.0 - @weather.shade_light))
}
