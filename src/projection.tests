fn at(latitude: F64, longitude: F64) -> Degrees { Degrees { latitude, longitude } }

test "Belfast is 140 km north-northeast of Dublin" {
  ends = flatten([at(53.3498, -6.2603), at(54.5973, -5.9301)])
  expect (ends[1].north - ends[0].north - 138_715.0).abs() < 100.0
  expect (ends[1].east - ends[0].east - 21_590.0).abs() < 100.0
}

test "a survey can cross the 180th meridian" {
  ends = flatten([at(0.0, 179.5), at(0.0, -179.5)])
  expect (ends[1].east - ends[0].east - 111_195.0).abs() < 10.0
}

test "areas are true far from the center" {
  latitude = each(-40.0, 0.0, 70.0)
  center = at(53.0, -8.0)
  corner = project(at(latitude, 30.0), center)
  east = project(at(latitude, 30.001), center)
  north = project(at(latitude + 0.001, 30.0), center)
  area = (east.east - corner.east) * (north.north - corner.north)
    - (east.north - corner.north) * (north.east - corner.east)
  expect (area / (111.195 * 111.195 * latitude.to_radians().cos()) - 1.0).abs() < 0.001
}

test "the far side of the globe is one diameter away" {
  far = project(at(-53.0, 172.0), at(53.0, -8.0))
  expect (far.east.hypot(far.north) - 2.0 * earth_radius).abs() < 1.0
}
