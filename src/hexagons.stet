// A grid of hexagons with their points up, in exact integer arithmetic.
//
// North is measured in units that are √3 times as long as east's. That puts the center of every
// hexagon on whole numbers, so rounding can never give a place to two hexagons, or to none.

pub const root_three = 1.7320508075688772

// A million kilometers, in millimeters, which is more than any map grid needs.
const max_offset = 1_000_000_000_000

type Offset = Int where -max_offset <= it <= max_offset

// `east` is in millimeters, and `north` is in units of √3 millimeters.
pub data Point { east: Offset, north: Offset }

// The distance between a hexagon's flat sides, in meters.
pub type Width = Int where 1 <= it <= 1_000_000_000

// Rows go north. Columns go east in half widths, since every other row is shifted by that much.
pub data Hexagon { row: Int, column: Int } where (row + column) % 2 == 0

// Returns none for a position that's too far from the origin.
pub fn Point.from_meters(east: F64, north: F64) -> Point? {
  Point {
    east: try (east * 1000.0).round().to_int(-max_offset, max_offset),
    north: try (north * 1000.0 / root_three).round().to_int(-max_offset, max_offset),
  }
}

// Returns east and north.
pub fn Point.meters(self) -> (F64, F64) { (F64(@east) / 1000.0, F64(@north) * root_three / 1000.0) }

// The point is between each of the hexagon's three pairs of opposite sides. The three western sides
// belong to the hexagon, and the three eastern sides to its neighbors.
pub spec fn holds(hexagon: Hexagon, width: Width, point: Point) -> Bool {
  half = 500 * width
  east = point.east - hexagon.column * half
  north = point.north - hexagon.row * half
  -half <= east < half
    and -2 * half <= east + 3 * north < 2 * half
    and -2 * half <= east - 3 * north < 2 * half
}

pub fn containing(point: Point, width: Width) -> Hexagon {
  claim never panics
  claim holds(result, width, point)
  claim every other: Hexagon {
    if holds(other, width, point) { other == result }
  }

  // The point is in a box that has a hexagon's center at two opposite corners.
  half = 500 * width
  column = point.east.floor_div(half)
  row = point.north.floor_div(half)
  east = point.east - column * half
  north = point.north - row * half
  if (row + column) % 2 == 0 {
    is_southwest = east + 3 * north < 2 * half
    if is_southwest {
      Hexagon { row, column }
    } else {
      Hexagon { row: row + 1, column: column + 1 }
    }
  } else {
    is_northwest = east + 3 * (half - north) < 2 * half
    if is_northwest {
      Hexagon { row: row + 1, column }
    } else {
      Hexagon { row, column: column + 1 }
    }
  }
}

// A hexagon's sides, counterclockwise, each with the step to the neighbor across it.
pub table Side | rows: Int | columns: Int {
  east         | 0         | 2
  northeast    | 1         | 1
  northwest    | 1         | -1
  west         | 0         | -2
  southwest    | -1        | -1
  southeast    | -1        | 1
}

// Two hexagons share a side if their centers are one width apart.
pub spec fn touches(one: Hexagon, other: Hexagon) -> Bool {
  rows = (one.row - other.row).abs()
  columns = (one.column - other.column).abs()
  (rows == 0 and columns == 2) or (rows == 1 and columns == 1)
}

// Each hexagon after the first touches an earlier one, so there's a path between any two.
pub spec fn are_connected(group: [Hexagon]) -> Bool {
  every index in 1..group.size {
    any earlier in 0..index { touches(group[earlier], group[index]) }
  }
}

// A column is half a width, and a row is √3 times that.
pub proof fn touching_is_one_width_apart(one: Hexagon, other: Hexagon) {
  spec rows = one.row - other.row
  spec columns = one.column - other.column
  claim touches(one, other) == (columns * columns + 3 * rows * rows == 2 * 2)
}

pub fn Hexagon.neighbor(self, side: Side) -> Hexagon {
  Hexagon { row: @row + side.rows, column: @column + side.columns }
}
