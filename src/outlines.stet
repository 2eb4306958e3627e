// Traces the border of a group of hexagons.
import ./hexagons { Hexagon, Side }

// A hexagon's center or corner. It's in columns and in thirds of a row, so that the hexagons that
// meet at a corner agree exactly on where it is.
pub data Spot { east: Int, north: Int }

// Counterclockwise, so that each of `Side.all` runs from the corner at its position to the next.
pub const corner_steps = [(1, -1), (1, 1), (0, 2), (-1, 1), (-1, -1), (0, -2)]

pub fn center(hexagon: Hexagon) -> Spot { Spot { east: hexagon.column, north: 3 * hexagon.row } }

pub fn corners(hexagon: Hexagon) -> List<Spot> {
  middle = center(hexagon)
  corner_steps.map(((east, north)) => Spot {
    east: middle.east + east,
    north: middle.north + north,
  })
}

// Returns closed loops: one around the outside, and one around each hole.
pub fn trace_border(group: [Hexagon]) -> List<List<Spot>> {
  // Only three hexagons meet at a corner, so a border never passes through one twice.
  members = Set.of(group)
  var next_corner = Map<Spot, Spot>()
  for hexagon in group {
    around = corners(hexagon)
    for index, side in Side.all {
      if not members.has(hexagon.neighbor(side)) {
        next_corner[around[index]] = around[(index + 1) % 6]
      }
    }
  }

  var loops = List<List<Spot>>()
  for start in next_corner.keys() {
    var border = List<Spot>(), corner = start
    while next_corner.swap_remove(corner) is some(next) {
      border.push(corner)
      corner = next
    }

    if not border.is_empty() { loops.push(border) }
  }

  loops
}
