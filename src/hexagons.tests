type Nearby = Int where -4000 <= it <= 4000
type Narrow = Int where 1 <= it <= 3

// The square of the true distance, in millimeters.
fn distance_to_center(point: Point, hexagon: Hexagon, width: Width) -> i128 {
  east = i128(point.east - hexagon.column * 500 * width)
  north = i128(point.north - hexagon.row * 500 * width)
  east * east + 3 * north * north
}

fn is_nearest(point: Point, width: Width) -> Bool {
  found = containing(point, width)
  distance = distance_to_center(point, found, width)
  Side.all.all(side => distance <= distance_to_center(point, found.neighbor(side), width))
}

test "no other hexagon's center is nearer" (east: Nearby, north: Nearby, width: Narrow) {
  expect is_nearest(Point { east, north }, width)
}

test "no other center is nearer, at any scale" (point: Point, width: Width) {
  expect is_nearest(point, width)
}

test "a place on a side goes to the hexagon on its east" {
  home = Hexagon { row: 0, column: 0 }
  expect containing(Point { east: 500, north: 0 }, 1) == home.neighbor(:east)
  expect containing(Point { east: 250, north: 250 }, 1) == home.neighbor(:northeast)
  expect containing(Point { east: 250, north: -250 }, 1) == home.neighbor(:southeast)
  expect containing(Point { east: -500, north: 0 }, 1) == home
  expect containing(Point { east: -250, north: each(250, -250) }, 1) == home
}

test "a place on a corner goes to the hexagon on its east" {
  home = Hexagon { row: 0, column: 0 }
  expect containing(Point { east: 0, north: 1000 }, 3) == home.neighbor(:northeast)
  expect containing(Point { east: 1500, north: each(500, -500) }, 3) == home.neighbor(:east)
  expect containing(Point { east: -1500, north: each(500, -500) }, 3) == home
}

test "meters become points" {
  expect Point.from_meters(1.5, -1.732) == Point { east: 1500, north: -1000 }
  expect Point.from_meters(each(2e9, F64.nan()), 0.0) is none
}
