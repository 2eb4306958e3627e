import ./elements { SearchKey }

// Places are a quarter of a hexagon apart, so that many are on borders or share a point.
type Step = Int where -6 <= it <= 6

table Name | text: Str      | is_church: Bool {
  once     | "Kilmore"      | true
  thrice   | "Kilkirk Cill" | true
  other    | "Rathmore"     | false
}

fn place(name: Name, east: Step, north: Step) -> Place {
  Place {
    name: name.text,
    key: SearchKey(name.text),
    point: Point { east: east * 250, north: north * 250 },
  }
}

test "each place counts once, however many spellings match" (rows: List<(Name, Step, Step)>) {
  church = elements.parse("church: kil-, -kirk, cill")[0]
  places = rows.map(((name, east, north)) => place(name, east, north))
  cells = gather(places.map(each => each.point), 1)
  tallies = tally(cells, places, 1, church)
  expect tallies.sum(each => each.names) == rows.size
  expect tallies.sum(each => each.matches) == rows.count(row => row.0.is_church)
}

test "the order of the places makes no difference" (steps: List<(Step, Step)>) {
  points = steps.map(((east, north)) => place(:other, east, north).point)
  expect gather(points, 1) == gather(points.reversed(), 1)
}

test "neighbors are the cells whose centers are one width apart" (steps: List<(Step, Step)>) {
  cells = gather(steps.map(((east, north)) => place(:other, east, north).point), 1)
  for index, neighbors in find_neighbors(cells) {
    for other, cell in cells {
      columns = cell.hexagon.column - cells[index].hexagon.column
      rows = cell.hexagon.row - cells[index].hexagon.row
      expect neighbors.count(each => each == other)
        == if columns * columns + 3 * rows * rows == 4 { 1 } else { 0 }
    }
  }
}
