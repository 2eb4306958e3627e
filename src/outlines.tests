const home = Hexagon { row: 0, column: 0 }

fn loop_sizes(group: [Hexagon]) -> List<Int> { trace_border(group).map(border => border.size) }

test "shared sides are left out, and a hole has its own loop" {
  ring = Side.all.map(side => home.neighbor(side))
  expect loop_sizes([home]) == [6]
  expect loop_sizes([home, home.neighbor(each(Side.all))]) == [10]
  expect loop_sizes(ring + [home]) == [18]
  expect loop_sizes(ring).sorted() == [6, 18]
}

// How many times the loops cross a line that runs east from just above the spot.
fn crossings(loops: [List<Spot>], spot: Spot) -> Int {
  var count = 0
  for border in loops {
    for index, from in border {
      to = border[(index + 1) % border.size]
      if (from.north > spot.north) != (to.north > spot.north) and from.east > spot.east {
        count += 1
      }
    }
  }

  count
}

test "the outline encloses the group's hexagons, and no others" (is_member: [Bool; 25]) {
  all = List.filled_by(25, index => Hexagon {
    row: index / 5,
    column: 2 * (index % 5) + index / 5 % 2,
  })

  var group = List<Hexagon>()
  for index, hexagon in all {
    if is_member[index] { group.push(hexagon) }
  }

  loops = trace_border(group)
  for index, hexagon in all {
    expect (crossings(loops, center(hexagon)) % 2 == 1) == is_member[index]
  }
}
