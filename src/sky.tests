import ./samples { cumulus }

type Place = F64 where -1e6 <= it <= 1e6

// The light at even spacings along a line from west to east.
fn transect(weather: Weather, count: Size, spacing: F64) -> List<F64> {
  sky = Sky(weather)
  List.filled_by(count, at => sky.light_at(F64(at) * spacing, 37.0, 0s))
}

test "the cloud cover is the share of the ground that's in shadow" {
  cover = each(0.1, 0.4, 0.8)
  lights = transect(Weather { ..cumulus, cloud_cover: cover, seed: each(1, 2) }, 5000, 173.0)
  expect (F64(lights.count(light => light < 625.0)) / 5000.0).is_near(cover, 0.03)
}

test "no cover is a clear sky, and full cover has no gaps" {
  expect transect(Weather { ..cumulus, cloud_cover: 0.0 }, 5000, 31.0).all(light => light == 1000.0)
  expect transect(Weather { ..cumulus, cloud_cover: 1.0 }, 5000, 31.0).all(light => light == 250.0)
}

test "a shadow's edge is smooth, and about as wide as was asked" {
  lights = transect(cumulus, 40_000, 0.5)
  var crossings = 0
  for at in 1..lights.size {
    expect (lights[at] - lights[at - 1]).abs() < 200.0
    if (lights[at] < 625.0) != (lights[at - 1] < 625.0) { crossings += 1 }
  }

  // A line meets an edge at a slant, which makes its way through pi / 2 times as long on average.
  fading_length = 0.5 * F64(lights.count(light => 250.0 < light < 1000.0))
  expect (fading_length / F64(crossings) / 1.571).is_near(10.0, 2.0)
}

test "shadows travel downwind at the wind's speed" {
  (wind_from, east, north) = each((270.0, 40.0, 0.0), (0.0, 0.0, -40.0), (180.0, 0.0, 40.0))
  sky = Sky(Weather { ..cumulus, wind_from })
  for at in 0..500 {
    start = F64(at) * 3.0
    expect sky.light_at(start + east, north, 10s).is_near(sky.light_at(start, 0.0, 0s), 1e-6)
  }
}

test "shadows keep the wind's speed and bearing between the compass points" {
  // In 4 s they move 10 m, which is 5 m along one axis and 8.66 m along the other.
  far = 75.0.sqrt()
  (wind_from, east, north) =
    each((30.0, -5.0, -far), (120.0, -far, 5.0), (210.0, 5.0, far), (300.0, far, -5.0))
  sky = Sky(Weather { ..cumulus, wind_from, wind_speed: 2.5 })
  for at in 0..500 {
    start = F64(at) * 3.0
    expect sky.light_at(start + east, north, 4s).is_near(sky.light_at(start, 0.0, 0s), 1e-6)
  }
}

test "the seed chooses the clouds" {
  expect transect(cumulus, 100, 20.0) == transect(cumulus, 100, 20.0)
  expect transect(cumulus, 100, 20.0) != transect(Weather { ..cumulus, seed: 2 }, 100, 20.0)
}

test "in any weather, the light is between shade and full sun" (
  weather: Weather,
  east: Place,
  north: Place,
  time: Elapsed,
) {
  light = Sky(weather).light_at(east, north, time)
  expect light >= 0.0
  expect weather.sunlight * weather.shade_light - 1e-9 <= light <= weather.sunlight + 1e-9
}
