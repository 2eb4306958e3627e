// Toward `has_true_expectations`: adding up the cells' sums adds up their places' kinds' shares.
import ../atlas_specs { is_gathered }
import ../census { Census, kind_share }
import ../counting { Cell }
import ../decks { Deck }
import ../elements { Element }
import ../expectation { in_units, sum_at, sum_in }
import ../hexagons { Hexagon, Width }
import ../survey { Place }
import ./deck_sums { are_decks_of, sum_by_kind }

// Every place is in one of the cells, and each cell's sum is of the places in it.
pub spec fn is_summed(census: Census, cells: [Cell], sums: [i128]) -> Bool {
  sums.size == cells.size
    and cells.all_distinct(cell => cell.hexagon)
    and (every weight in census.weights {
      any cell in cells { cell.hexagon == weight.home }
    })
    and every index, cell in cells { sums[index] == census.sum_at(cell.hexagon) }
}

// What `Expectation.new` claims of its sums is enough.
pub proof fn places_are_summed(
  places: [Place],
  width: Width,
  element: Element,
  cells: [Cell],
  by_kind: [Deck],
  sums: [i128],
) {
  spec census = Census.of(places, width, element)

  require is_gathered(cells, places, width) and are_decks_of(by_kind, places, element, cells, width)
  require sums.size == cells.size
  require every home, sum in sums { sum == sum_in(home, by_kind, census.units()) }

  claim is_summed(census, cells, sums)

  prove every home, cell in cells { sums[home] == census.sum_at(cell.hexagon) } by {
    sum_by_kind(
      places,
      by_kind,
      deck => deck.names_in(home) * in_units(deck.matches, deck.homes.size, census.units()),
      place => hexagons.containing(place.point, width) == cell.hexagon,
      kind => kind_share(places, element, kind),
    )
  }
}

proof fn area_sums_add_up(census: Census, area: [Hexagon]) {
  require area.all_distinct(hexagon => hexagon)

  claim area.sum(hexagon => census.sum_at(hexagon)) == census.sum_within(home => area.has(home))

  if area.last() is some(last) {
    rest = area[..area.size - 1]
    area_sums_add_up(census, rest)
  }
}

// Adding up the sums of the cells in an area adds up the places in that area.
pub proof fn sums_add_up(
  census: Census,
  cells: [Cell],
  sums: [i128],
  positions: [Size],
  is_inside: fn(Hexagon) -> Bool,
) {
  require is_summed(census, cells, sums)
  require positions.all_distinct(position => position)
  require every position in positions { position < cells.size }
  require every position, cell in cells { positions.has(position) == is_inside(cell.hexagon) }

  claim sum_at(sums, positions) == census.sum_within(is_inside)

  area = positions.map(position => cells[position].hexagon)
  area_sums_add_up(census, area)
}
