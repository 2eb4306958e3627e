// Proves `has_true_shares`: adding up the cells' tallies counts the places in them.
import ../atlas { ElementMap, Grid }
import ../atlas_specs { has_true_shares, is_gathered, is_grid_of, is_tallied }
import ../census { Census }
import ../counting { Cell, Tally, count_all, count_at }
import ../elements { Element }
import ../hexagons { Hexagon, Width, holds, touches }
import ../shares { is_topped_up }
import ../survey { Place }

// What `counting.tally` claims of its result is enough.
pub proof fn places_are_tallied(
  places: [Place],
  width: Width,
  element: Element,
  cells: [Cell],
  tallies: [Tally],
) {
  require is_gathered(cells, places, width) and tallies.size == cells.size
  require every index, cell in cells {
    tallies[index].names == cell.names
      and tallies[index].matches
        == places.count(place => place.has(element) and holds(cell.hexagon, width, place.point))
  }

  spec census = Census.of(places, width, element)
  claim is_tallied(census, cells, tallies)

  prove every cell in cells { census.names.count_of(cell.hexagon) == cell.names }
  prove every index, cell in cells {
    census.matches.count_of(cell.hexagon) == tallies[index].matches
  }
}

proof fn count_either(homes: [Hexagon], area: [Hexagon], last: Hexagon) {
  require not area.has(last)

  claim homes.count(home => (area + [last]).has(home))
    == homes.count(home => area.has(home)) + homes.count_of(last)

  if homes.size > 0 { count_either(homes[..homes.size - 1], area, last) }
}

// Adding up different hexagons counts each place in them once.
pub proof fn counts_add_up(homes: [Hexagon], area: [Hexagon]) {
  require area.all_distinct(hexagon => hexagon)

  claim area.sum(hexagon => homes.count_of(hexagon)) == homes.count(home => area.has(home))

  if area.last() is some(last) {
    rest = area[..area.size - 1]
    counts_add_up(homes, rest)
    count_either(homes, rest, last)
  }
}

// Adding up the tallies of the cells in an area counts the places in that area.
pub proof fn tallies_add_up(
  census: Census,
  cells: [Cell],
  tallies: [Tally],
  positions: [Size],
  is_inside: fn(Hexagon) -> Bool,
) {
  require is_tallied(census, cells, tallies)
  require positions.all_distinct(position => position)
  require every position in positions { position < cells.size }
  require every position, cell in cells { positions.has(position) == is_inside(cell.hexagon) }

  claim count_at(tallies, positions) == census.within(is_inside)

  area = positions.map(position => cells[position].hexagon)
  counts_add_up(census.names, area)
  counts_add_up(census.matches, area)
  count_same(census.names, home => area.has(home), is_inside)
  count_same(census.matches, home => area.has(home), is_inside)
}

pub proof fn all_tallies_add_up(census: Census, cells: [Cell], tallies: [Tally]) {
  require is_tallied(census, cells, tallies)

  claim count_all(tallies) == census.overall()

  area = cells.map(cell => cell.hexagon)
  counts_add_up(census.names, area)
  counts_add_up(census.matches, area)
  prove tallies.map(tally => tally.names) == area.map(hexagon => census.names.count_of(hexagon))
  prove tallies.map(tally => tally.matches) == area.map(hexagon => census.matches.count_of(hexagon))
}

pub proof fn neighbors_add_up(census: Census, grid: Grid, places: [Place], tallies: [Tally]) {
  require is_grid_of(grid, places) and is_tallied(census, grid.cells, tallies)

  claim every index, cell in grid.cells {
    count_at(tallies, grid.neighbors[index]) == census.within(other => touches(cell.hexagon, other))
  } by {
    tallies_add_up(
      census,
      grid.cells,
      tallies,
      grid.neighbors[index],
      other => touches(cell.hexagon, other),
    )
  }
}

// What `shares.estimate_all` claims of its result is enough.
pub proof fn shares_are_true(map: ElementMap, grid: Grid, places: [Place], evidence: Int) {
  spec census = Census.of(places, grid.width, map.element)

  require is_grid_of(grid, places) and is_tallied(census, grid.cells, map.tallies)
  require map.overall.count() == count_all(map.tallies) and map.shares.size == map.tallies.size
  require every index, own in map.tallies {
    nearby = count_at(map.tallies, grid.neighbors[index])
    is_topped_up(map.shares[index], own.count(), nearby, count_all(map.tallies), evidence)
  }

  claim has_true_shares(map, grid.cells, census, evidence)

  all_tallies_add_up(census, grid.cells, map.tallies)
  neighbors_add_up(census, grid, places, map.tallies)
}
