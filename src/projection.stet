// Flattens the globe by Lambert's azimuthal equal-area projection, so that every hexagon covers the
// same amount of land.

const earth_radius = 6_371_007.0  // In meters, for the sphere that has the earth's area.

pub data Degrees { latitude: F64, longitude: F64 }
pub data Meters { east: F64, north: F64 }

fn billionths(fraction: F64) -> Int {
  (fraction * 1e9).round().to_int() else panic("a sine or a cosine is between -1 and 1")
}

// Averages directions and not longitudes, so that a survey can cross the 180th meridian. The sums
// are integers, so that they don't depend on the order of the places.
fn middle(places: [Degrees]) -> Degrees {
  var x = 0, y = 0, z = 0
  for place in places {
    latitude = place.latitude.to_radians()
    longitude = place.longitude.to_radians()
    x += billionths(latitude.cos() * longitude.cos())
    y += billionths(latitude.cos() * longitude.sin())
    z += billionths(latitude.sin())
  }

  Degrees {
    latitude: F64(z).atan2(F64(x).hypot(F64(y))).to_degrees(),
    longitude: F64(y).atan2(F64(x)).to_degrees(),
  }
}

// This goes by angles, since the usual formula divides by zero on the far side of the globe.
fn project(place: Degrees, center: Degrees) -> Meters {
  latitude = place.latitude.to_radians()
  tilt = center.latitude.to_radians()
  turn = (place.longitude - center.longitude).to_radians()
  east = latitude.cos() * turn.sin()
  north = tilt.cos() * latitude.sin() - tilt.sin() * latitude.cos() * turn.cos()
  up = tilt.sin() * latitude.sin() + tilt.cos() * latitude.cos() * turn.cos()

  chord = 2.0 * earth_radius * (east.hypot(north).atan2(up) / 2.0).sin()
  bearing = east.atan2(north)
  Meters { east: chord * bearing.sin(), north: chord * bearing.cos() }
}

pub fn flatten(places: [Degrees]) -> List<Meters> {
  center = middle(places)
  places.map(place => project(place, center))
}
