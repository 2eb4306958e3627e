// Proves `has_three_telling_matches`: a kind that always has the element never supplies an
// outline's three matches.
import ../atlas { ElementMap, Grid }
import ../atlas_specs { has_three_telling_matches, has_true_findings, sometimes_lacks }
import ../census { Census, lies_in }
import ../concentrations { Concentration }
import ../counting { Cell }
import ../decks { Deck }
import ../elements { Element }
import ../expectation { Expectation, certain_among, certain_in }
import ../hexagons { Hexagon, Width }
import ../survey { Place }
import ./deck_sums { are_decks_of, sum_by_kind }
import ./true_findings { are_findings_for }
import ./true_shares { counts_add_up }

// The hexagon of each place whose kind always has the element.
spec fn certain_homes(places: [Place], width: Width, element: Element) -> [Hexagon] {
  places
    .filter(place => not sometimes_lacks(places, element, place.kind))
    .map(place => hexagons.containing(place.point, width))
}

proof fn certain_are_counted(
  places: [Place],
  width: Width,
  element: Element,
  cells: [Cell],
  by_kind: [Deck],
  home: Int,
) {
  require are_decks_of(by_kind, places, element, cells, width) and 0 <= home < cells.size

  claim certain_in(home, by_kind)
    == certain_homes(places, width, element).count_of(cells[home].hexagon)

  hexagon = cells[home].hexagon
  sum_by_kind(
    places,
    by_kind,
    deck => if deck.matches == deck.homes.size { deck.names_in(home) } else { 0 },
    place => hexagons.containing(place.point, width) == hexagon,
    kind => if sometimes_lacks(places, element, kind) { 0 } else { 1 },
  )
}

// For each cell, `certain` counts the places in it whose kind always has the element.
spec fn counts_certain(
  certain: [Size],
  cells: [Cell],
  places: [Place],
  width: Width,
  element: Element,
) -> Bool {
  opaque

  certain.size == cells.size and every home, cell in cells {
    certain[home] == certain_homes(places, width, element).count_of(cell.hexagon)
  }
}

// What `Expectation.new` claims of its counts is enough.
proof fn all_certain_are_counted(
  places: [Place],
  width: Width,
  element: Element,
  cells: [Cell],
  by_kind: [Deck],
  certain: [Size],
) {
  require are_decks_of(by_kind, places, element, cells, width) and certain.size == cells.size
  require every home, count in certain { count == certain_in(home, by_kind) }

  claim counts_certain(certain, cells, places, width, element)

  homes = certain_homes(places, width, element)
  prove every home, cell in cells { certain[home] == homes.count_of(cell.hexagon) } by {
    certain_are_counted(places, width, element, cells, by_kind, home)
  }
}

// Each match in the area is telling, or else is of a kind that always has the element.
proof fn matches_split(
  places: [Place],
  is_inside: fn(Place) -> Bool,
  is_match: fn(Place) -> Bool,
  is_telling: fn(Place) -> Bool,
) {
  claim places.count(place => is_inside(place) and is_match(place))
    <= places.count(place => is_inside(place) and is_match(place) and is_telling(place))
      + places.count(place => is_inside(place) and not is_telling(place))

  if places.size > 0 {
    matches_split(places[..places.size - 1], is_inside, is_match, is_telling)
  }
}

// What `concentrations.find` claims of a concentration at these positions is enough.
proof fn three_matches_are_telling(
  places: [Place],
  width: Width,
  element: Element,
  cells: [Cell],
  certain: [Size],
  positions: [Size],
  area: [Hexagon],
) {
  spec matches = Census.of(places, width, element).within(hexagon => area.has(hexagon)).matches

  require counts_certain(certain, cells, places, width, element)
  require every position in positions { position < cells.size }
  require area == positions.map(position => cells[position].hexagon)
  require area.all_distinct(hexagon => hexagon)
  require matches - certain_among(certain, positions) >= 3

  claim has_three_telling_matches(places, width, element, area)

  homes = certain_homes(places, width, element)
  counts_add_up(homes, area)
  prove certain_among(certain, positions) == homes.count(home => area.has(home))
  prove homes.count(home => area.has(home)) == places.count(
    place => lies_in(place, area, width) and not sometimes_lacks(places, element, place.kind)
  )
  prove matches == places.count(place => lies_in(place, area, width) and place.has(element))
  matches_split(
    places,
    place => lies_in(place, area, width),
    place => place.has(element),
    place => sometimes_lacks(places, element, place.kind),
  )
}

pub proof fn all_matches_are_telling(
  map: ElementMap,
  grid: Grid,
  places: [Place],
  by_kind: [Deck],
  expected: Expectation,
  outlined: [Concentration],
) {
  require are_decks_of(by_kind, places, map.element, grid.cells, grid.width)
  require expected.certain.size == grid.cells.size
  require every home, count in expected.certain { count == certain_in(home, by_kind) }
  require are_findings_for(map, outlined, grid, expected)
  require has_true_findings(map, grid.cells, Census.of(places, grid.width, map.element))

  claim every found in map.findings {
    has_three_telling_matches(places, grid.width, map.element, found.hexagons)
  }

  all_certain_are_counted(places, grid.width, map.element, grid.cells, by_kind, expected.certain)
  prove every index, found in map.findings {
    has_three_telling_matches(places, grid.width, map.element, found.hexagons)
  } by {
    three_matches_are_telling(
      places,
      grid.width,
      map.element,
      grid.cells,
      expected.certain,
      outlined[index].cells,
      found.hexagons,
    )
  }
}
