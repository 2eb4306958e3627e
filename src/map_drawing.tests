import ./hexagons { Hexagon }

fn row_of(counts: [Size]) -> List<Cell> {
  List.filled_by(counts.size, index => Cell {
    hexagon: Hexagon { row: 0, column: 2 * index },
    names: counts[index],
  })
}

test "a hexagon's area shows its names, and a town doesn't shrink the rest" {
  frame = Frame(row_of(List.filled(19, 100) + [50_000]))
  expect frame.drawn_width(25) == frame.drawn_width(100) / 2.0
  expect frame.drawn_width(50_000) == frame.drawn_width(100)
  expect frame.drawn_width(100) < frame.hexagon_width
}

test "north is up, and east is to the right" {
  frame = Frame(row_of([1]))
  (x, y) = frame.pixel(Spot { east: 0, north: 0 })
  (corner_x, corner_y) = frame.pixel(Spot { east: 1, north: 1 })
  expect corner_x > x and corner_y < y
}

test "every hexagon fits on the map" (steps: [(i8, i8); 3]) {
  cells = steps.map(((row, step)) => Cell {
    hexagon: Hexagon { row, column: Int(row) + 2 * Int(step) },
    names: 1,
  })

  frame = Frame(cells)
  for corner in cells.flat_map(cell => outlines.corners(cell.hexagon)) {
    (x, y) = frame.pixel(corner)
    expect 0.0 <= x.round_to(2) <= map_width
      and 0.0 <= y.round_to(2) <= frame.height.round_to(2) <= max_map_height
  }
}

test "a shade starts exactly at its multiple of the expected share" {
  expected = Share { numerator: 100, denominator: 1000 }
  shades = [0, 4, 5, 10, 14, 15, 20, 30, 49, 50, 100].map(
    numerator => shade_of(Share { numerator, denominator: 100 }, expected)
  )
  expect shades == [
    :rare,
    :rare,
    :lower,
    :higher,
    :higher,
    :high,
    :double,
    :triple,
    :triple,
    :fivefold,
    :fivefold,
  ]
  expect shade_of(Share { numerator: 0, denominator: 30 }, Share { numerator: 0, denominator: 30 })
    == :rare
}
