fn at(east: Int, north: Int) -> Point {
  Point.from_meters(F64(east), F64(north)) else panic("that's in range")
}

// A square of 10 km, with a place every `step` meters.
fn lattice(step: Int) -> List<Point> {
  var points = List<Point>()
  for east in -5000..5000 by step {
    for north in -5000..5000 by step { points.push(at(east, north)) }
  }

  points
}

// A hexagon's area is 0.866 times its width squared. With a place for each 10,000 m², 30 names need
// a width of 589 m, and 100 need 1,075 m. But at 1,200 m, the square's edges cut too many short:
// only 67 of 105 have 100 names.
test "a thicker survey, or less evidence, gives smaller hexagons" {
  expect choose_width(lattice(100), 30) == 600
  expect choose_width(lattice(100), 100) == 1500
  expect choose_width(lattice(200), 30) == 1500
}

test "places that share a few points still get hexagons that can be seen" {
  points = List.filled(40, at(-24_000, 0)) + List.filled(40, at(24_000, 0))
  expect choose_width(points, 30) == 1000
  expect choose_width(List.filled(40, at(0, 0)), 30) == 1
}

test "the map's longer side sets the narrowest width, whichever way it runs" {
  (east, north) = each((30_000, 1000), (1000, 30_000))
  points = List.filled(40, at(-east, -north)) + List.filled(40, at(east, north))
  expect choose_width(points, 30) == 1500
}

test "the round widths go up in the same steps for each power of ten" {
  expect round_widths().is_sorted()
  expect round_widths().filter(width => 1000 <= width <= 10_000)
    == [1000, 1200, 1500, 2000, 2500, 3000, 4000, 5000, 6000, 8000, 10_000]
}

type Coordinate = Int where -100_000_000 <= it <= 100_000_000

test "there's a width whenever the whole survey has enough names" (
  first: Coordinate,
  rest: List<(Coordinate, Coordinate)>,
) {
  points = [at(first, first)] + rest.map(((east, north)) => at(east, north))
  evidence = each(2, 5)
  expect (choose_width(points, evidence) is not none) == (points.size >= evidence)
}
