// Proves `has_true_expectations`: adding up the cells' sums adds up their places' kinds' shares.
import ../atlas { ElementMap, Grid }
import ../atlas_specs { has_true_expectations, is_gathered, is_grid_of, is_tallied }
import ../census { Census, kind_share }
import ../counting { Cell, count_all, count_at }
import ../decks { Deck }
import ../elements { Element }
import ../expectation { Expectation, in_units, is_topped_up_average, sum_at, sum_in }
import ../hexagons { Hexagon, Width, touches }
import ../survey { Place }
import ./deck_sums { are_decks_of, sum_by_kind }
import ./true_shares { all_tallies_add_up, neighbors_add_up }

// Every place is in one of the cells, and each cell's sum is of the places in it.
pub spec fn is_summed(census: Census, cells: [Cell], sums: [i128]) -> Bool {
  sums.size == cells.size
    and cells.all_distinct(cell => cell.hexagon)
    and (every weight in census.weights {
      any cell in cells { cell.hexagon == weight.home }
    })
    and every index, cell in cells { sums[index] == census.sum_at(cell.hexagon) }
}

// What `Expectation.new` claims of its sums is enough.
proof fn places_are_summed(
  places: [Place],
  width: Width,
  element: Element,
  cells: [Cell],
  by_kind: [Deck],
  sums: [i128],
) {
  spec census = Census.of(places, width, element)

  require is_gathered(cells, places, width) and are_decks_of(by_kind, places, element, cells, width)
  require sums.size == cells.size
  require every home, sum in sums { sum == sum_in(home, by_kind, census.units()) }

  claim is_summed(census, cells, sums)

  prove every home, cell in cells { sums[home] == census.sum_at(cell.hexagon) } by {
    sum_by_kind(
      places,
      by_kind,
      deck => deck.names_in(home) * in_units(deck.matches, deck.homes.size, census.units()),
      place => hexagons.containing(place.point, width) == cell.hexagon,
      kind => kind_share(places, element, kind),
    )
  }
}

proof fn area_sums_add_up(census: Census, area: [Hexagon]) {
  require area.all_distinct(hexagon => hexagon)

  claim area.sum(hexagon => census.sum_at(hexagon)) == census.sum_within(home => area.has(home))

  if area.last() is some(last) {
    rest = area[..area.size - 1]
    area_sums_add_up(census, rest)
  }
}

// Adding up the sums of the cells in an area adds up the places in that area.
pub proof fn sums_add_up(
  census: Census,
  cells: [Cell],
  sums: [i128],
  positions: [Size],
  is_inside: fn(Hexagon) -> Bool,
) {
  require is_summed(census, cells, sums)
  require positions.all_distinct(position => position)
  require every position in positions { position < cells.size }
  require every position, cell in cells { positions.has(position) == is_inside(cell.hexagon) }

  claim sum_at(sums, positions) == census.sum_within(is_inside)

  area = positions.map(position => cells[position].hexagon)
  area_sums_add_up(census, area)
}

// What `Expectation.new` claims of its shares is enough.
pub proof fn expectations_are_true(
  map: ElementMap,
  grid: Grid,
  places: [Place],
  evidence: Int,
  by_kind: [Deck],
  expected: Expectation,
) {
  spec census = Census.of(places, grid.width, map.element)

  require is_grid_of(grid, places) and is_tallied(census, grid.cells, map.tallies)
  require are_decks_of(by_kind, places, map.element, grid.cells, grid.width)
  require expected.units == count_all(map.tallies).names * 1_000_000_000
  require expected.sums.size == grid.cells.size and map.expected.size == grid.cells.size
  require every cell, sum in expected.sums { sum == sum_in(cell, by_kind, expected.units) }
  require every cell, own in map.tallies {
    is_topped_up_average(
      map.expected[cell],
      own.names,
      expected.sums[cell],
      count_at(map.tallies, grid.neighbors[cell]).names,
      sum_at(expected.sums, grid.neighbors[cell]),
      count_all(map.tallies),
      evidence,
    )
  }

  claim has_true_expectations(map, grid.cells, census, evidence)
  claim expected.units == census.units() and is_summed(census, grid.cells, expected.sums)

  all_tallies_add_up(census, grid.cells, map.tallies)
  neighbors_add_up(census, grid, places, map.tallies)
  places_are_summed(places, grid.width, map.element, grid.cells, by_kind, expected.sums)
  prove every index, cell in grid.cells {
    sum_at(expected.sums, grid.neighbors[index])
      == census.sum_within(other => touches(cell.hexagon, other))
  } by {
    sums_add_up(
      census,
      grid.cells,
      expected.sums,
      grid.neighbors[index],
      other => touches(cell.hexagon, other),
    )
  }
}
