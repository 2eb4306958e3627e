// Gathers places into hexagons, and counts their names.
import ./elements { Element }
import ./hexagons { Hexagon, Point, Side, Width, holds, touches }
import ./survey { Place }

// A hexagon that has at least one name.
pub data Cell { hexagon: Hexagon, names: Size }

// How many names an area has, and how many of those have some element.
pub data Tally { names: Size, matches: Size } where matches <= names

// A tally as claims count it, with no limit on its size.
pub spec data Count { names: Int, matches: Int }

pub spec fn Tally.count(self) -> Count { Count { names: @names, matches: @matches } }

pub spec fn count_all(tallies: [Tally]) -> Count {
  Count { names: tallies.sum(each => each.names), matches: tallies.sum(each => each.matches) }
}

pub spec fn count_at(tallies: [Tally], positions: [Size]) -> Count {
  Count {
    names: positions.sum(position => tallies.get(position)?.names else 0),
    matches: positions.sum(position => tallies.get(position)?.matches else 0),
  }
}

fn count_by_hexagon(points: [Point], width: Width) -> Map<Hexagon, Size> {
  claim every hexagon: Hexagon {
    (result.get(hexagon) else 0) == points.count(point => holds(hexagon, width, point))
  }

  claim every _, count in result { count > 0 }
  claim every point in points { result.has(hexagons.containing(point, width)) }
  claim result.values().sum() == points.size

  var counts = Map<Hexagon, Size>()
  for point in points {
    counts.get_or_insert(hexagons.containing(point, width), 0) += 1
  }

  counts
}

// The cells are sorted from north to south, so that the order of the places makes no difference.
pub fn gather(points: [Point], width: Width) -> List<Cell> {
  claim every cell in result {
    cell.names > 0 and cell.names == points.count(point => holds(cell.hexagon, width, point))
  }

  claim result.sum(cell => cell.names) == points.size

  // No hexagon is listed twice, and none that holds a place is left out.
  claim result.all_distinct(cell => cell.hexagon)
  claim every point in points {
    any cell in result { cell.hexagon == hexagons.containing(point, width) }
  }

  var cells = count_by_hexagon(points, width).map((hexagon, names) => Cell { hexagon, names })
  cells.sort_by(cell => (-cell.hexagon.row, cell.hexagon.column))
  cells
}

// Returns a tally for each of the cells that these places were gathered into.
pub fn tally(cells: [Cell], places: [Place], width: Width, element: Element) -> List<Tally> {
  claim result.size == cells.size
  claim every index, cell in cells {
    result[index].names == cell.names
      and result[index].matches
        == places.count(place => place.has(element) and holds(cell.hexagon, width, place.point))
  }

  matching = places.filter(place => place.has(element)).map(place => place.point)
  matches = count_by_hexagon(matching, width)
  cells.map(cell => Tally { names: cell.names, matches: matches.get(cell.hexagon) else 0 })
}

// The list has the position of each cell that shares a side with the hexagon, once, and no other.
pub spec fn lists_neighbors(positions: [Size], hexagon: Hexagon, cells: [Cell]) -> Bool {
  positions.all_distinct(position => position)
    and (every position in positions { position < cells.size })
    and every position, cell in cells { positions.has(position) == touches(hexagon, cell.hexagon) }
}

// If one cell is another's neighbor, that one is its neighbor too.
pub spec fn is_mutual(neighbors: [List<Size>]) -> Bool {
  every cell, beside in neighbors {
    every other in beside { other < neighbors.size and neighbors[other].has(cell) }
  }
}

// No cell is its own neighbor, or is another's twice.
pub spec fn lists_others_once(neighbors: [List<Size>]) -> Bool {
  every cell, beside in neighbors { beside.all_distinct(other => other) and not beside.has(cell) }
}

// Returns the position of each hexagon's cell.
pub fn find_positions(cells: [Cell]) -> Map<Hexagon, Size> {
  proved require cells.all_distinct(cell => cell.hexagon)

  claim every hexagon, at in result { at < cells.size and cells[at].hexagon == hexagon }
  claim every at, cell in cells { result.get(cell.hexagon) == at }

  var positions = Map<Hexagon, Size>()
  for index, cell in cells { positions[cell.hexagon] = index }

  positions
}

// Returns, for each cell, the positions of the cells that share a side with it.
pub fn find_neighbors(cells: [Cell]) -> List<List<Size>> {
  proved require cells.all_distinct(cell => cell.hexagon)

  claim result.size == cells.size
  claim every index, cell in cells { lists_neighbors(result[index], cell.hexagon, cells) }
  claim is_mutual(result) and lists_others_once(result)

  positions = find_positions(cells)
  cells.map(cell => Side.all.filter_map(side => positions.get(cell.hexagon.neighbor(side))))
}

pub fn total(tallies: [Tally]) -> Tally {
  claim result.count() == count_all(tallies)

  Tally { names: tallies.sum(each => each.names), matches: tallies.sum(each => each.matches) }
}

pub fn total_at(tallies: [Tally], positions: [Size]) -> Tally {
  claim result.count() == count_at(tallies, positions)

  Tally {
    names: positions.sum(position => tallies[position].names),
    matches: positions.sum(position => tallies[position].matches),
  }
}
