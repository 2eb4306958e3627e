// Counts straight from a survey's places, with no cells or lists of neighbors in between. This is
// only for claims, which use it to say what the numbers on a map mean.
import ./counting { Cell, Count, Tally, count_all, count_at }
import ./elements { Element }
import ./hexagons { Hexagon, Width, holds }
import ./survey { Place }

// The hexagon of each place, and the hexagon of each place whose name has the element.
pub spec data Census { names: List<Hexagon>, matches: List<Hexagon> }

pub spec fn Census.of(places: [Place], width: Width, element: Element) -> Census {
  Census {
    names: places.map(place => hexagons.containing(place.point, width)),
    matches: places
      .filter(place => element.is_in(place.key))
      .map(place => hexagons.containing(place.point, width)),
  }
}

pub spec fn Census.within(self, is_inside: fn(Hexagon) -> Bool) -> Count {
  Count { names: @names.count(is_inside), matches: @matches.count(is_inside) }
}

pub spec fn Census.at(self, hexagon: Hexagon) -> Count {
  Count { names: @names.count_of(hexagon), matches: @matches.count_of(hexagon) }
}

pub spec fn Census.overall(self) -> Count { Count { names: @names.size, matches: @matches.size } }

// The cells are the hexagons that hold a place, each with its number of them.
pub spec fn is_gathered(cells: [Cell], places: [Place], width: Width) -> Bool {
  cells.all_distinct(cell => cell.hexagon)
    and (every cell in cells {
      cell.names > 0
        and cell.names == places.count(place => holds(cell.hexagon, width, place.point))
    })
    and every place in places {
      any cell in cells { cell.hexagon == hexagons.containing(place.point, width) }
    }
}

// Every place is in one of the cells, and each cell's tally counts the places in it.
pub spec fn Census.is_tallied(self, cells: [Cell], tallies: [Tally]) -> Bool {
  tallies.size == cells.size
    and cells.all_distinct(cell => cell.hexagon)
    and (every home in @names {
      any cell in cells { cell.hexagon == home }
    })
    and (every home in @matches {
      any cell in cells { cell.hexagon == home }
    })
    and every index, cell in cells { tallies[index].count() == @at(cell.hexagon) }
}

// What `counting.tally` claims of its result is enough.
pub proof fn places_are_tallied(
  places: [Place],
  width: Width,
  element: Element,
  cells: [Cell],
  tallies: [Tally],
) {
  require is_gathered(cells, places, width) and tallies.size == cells.size
  require every index, cell in cells {
    tallies[index].names == cell.names
      and tallies[index].matches == places.count(
        place => element.is_in(place.key) and holds(cell.hexagon, width, place.point)
      )
  }

  spec census = Census.of(places, width, element)
  claim census.is_tallied(cells, tallies)

  prove every cell in cells { census.names.count_of(cell.hexagon) == cell.names }
  prove every index, cell in cells {
    census.matches.count_of(cell.hexagon) == tallies[index].matches
  }
}

proof fn count_either(homes: [Hexagon], area: [Hexagon], last: Hexagon) {
  require not area.has(last)

  claim homes.count(home => (area + [last]).has(home))
    == homes.count(home => area.has(home)) + homes.count_of(last)

  if homes.size > 0 { count_either(homes[..homes.size - 1], area, last) }
}

// Adding up different hexagons counts each place in them once.
proof fn counts_add_up(homes: [Hexagon], area: [Hexagon]) {
  require area.all_distinct(hexagon => hexagon)

  claim area.sum(hexagon => homes.count_of(hexagon)) == homes.count(home => area.has(home))

  if area.last() is some(last) {
    rest = area[..area.size - 1]
    counts_add_up(homes, rest)
    count_either(homes, rest, last)
  }
}

// Adding up the tallies of the cells in an area counts the places in that area.
pub proof fn tallies_add_up(
  census: Census,
  cells: [Cell],
  tallies: [Tally],
  positions: [Size],
  is_inside: fn(Hexagon) -> Bool,
) {
  require census.is_tallied(cells, tallies)
  require positions.all_distinct(position => position)
  require every position in positions { position < cells.size }
  require every position, cell in cells { positions.has(position) == is_inside(cell.hexagon) }

  claim count_at(tallies, positions) == census.within(is_inside)

  area = positions.map(position => cells[position].hexagon)
  counts_add_up(census.names, area)
  counts_add_up(census.matches, area)
  count_same(census.names, home => area.has(home), is_inside)
  count_same(census.matches, home => area.has(home), is_inside)
}

pub proof fn all_tallies_add_up(census: Census, cells: [Cell], tallies: [Tally]) {
  require census.is_tallied(cells, tallies)

  claim count_all(tallies) == census.overall()

  area = cells.map(cell => cell.hexagon)
  counts_add_up(census.names, area)
  counts_add_up(census.matches, area)
  prove tallies.map(tally => tally.names) == area.map(hexagon => census.names.count_of(hexagon))
  prove tallies.map(tally => tally.matches) == area.map(hexagon => census.matches.count_of(hexagon))
}
