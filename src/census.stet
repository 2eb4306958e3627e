// Counts straight from a survey's places, with no cells or lists of neighbors in between. This is
// only for claims, which use it to say what the numbers on a map mean.
import ./atlas_specs { is_gathered, is_tallied }
import ./counting { Cell, Count, Tally, count_all, count_at }
import ./decks { Deck, adds_up_to, lists_homes }
import ./elements { Element }
import ./expectation { in_units, sum_at, sum_in }
import ./hexagons { Hexagon, Width, holds }
import ./survey { Place }

// A place's hexagon, and its kind's share of the element.
pub spec data Weight { home: Hexagon, share: Int }

// The hexagon of each place, the hexagon of each place whose name has the element, and each place's
// weight.
pub spec data Census { names: List<Hexagon>, matches: List<Hexagon>, weights: List<Weight> }

pub spec fn lies_in(place: Place, area: [Hexagon], width: Width) -> Bool {
  area.has(hexagons.containing(place.point, width))
}

pub spec fn is_one_kind(places: [Place]) -> Bool {
  every place in places { place.kind == places[0].kind }
}

pub spec fn count_kind(places: [Place], element: Element, kind: Int) -> Count {
  Count {
    names: places.count(place => place.kind == kind),
    matches: places.count(place => place.kind == kind and place.has(element)),
  }
}

// It's rounded down, in units of which a billion for each of the survey's names make a whole.
pub spec fn kind_share(places: [Place], element: Element, kind: Int) -> Int {
  count = count_kind(places, element, kind)
  count.matches * (places.size * 1_000_000_000) / max(count.names, 1)
}

pub spec fn Census.of(places: [Place], width: Width, element: Element) -> Census {
  Census {
    names: places.map(place => hexagons.containing(place.point, width)),
    matches: places
      .filter(place => place.has(element))
      .map(place => hexagons.containing(place.point, width)),
    weights: places.map(place => Weight {
      home: hexagons.containing(place.point, width),
      share: kind_share(places, element, place.kind),
    }),
  }
}

pub spec fn Census.within(self, is_inside: fn(Hexagon) -> Bool) -> Count {
  Count { names: @names.count(is_inside), matches: @matches.count(is_inside) }
}

pub spec fn Census.at(self, hexagon: Hexagon) -> Count {
  Count { names: @names.count_of(hexagon), matches: @matches.count_of(hexagon) }
}

pub spec fn Census.overall(self) -> Count { Count { names: @names.size, matches: @matches.size } }

pub spec fn Census.units(self) -> Int { @names.size * 1_000_000_000 }

// Adds up the kinds' shares of the places there.
pub spec fn Census.sum_within(self, is_inside: fn(Hexagon) -> Bool) -> Int {
  @weights.sum(weight => if is_inside(weight.home) { weight.share } else { 0 })
}

pub spec fn Census.sum_at(self, hexagon: Hexagon) -> Int { @sum_within(home => home == hexagon) }

// What `counting.tally` claims of its result is enough.
pub proof fn places_are_tallied(
  places: [Place],
  width: Width,
  element: Element,
  cells: [Cell],
  tallies: [Tally],
) {
  require is_gathered(cells, places, width) and tallies.size == cells.size
  require every index, cell in cells {
    tallies[index].names == cell.names
      and tallies[index].matches
        == places.count(place => place.has(element) and holds(cell.hexagon, width, place.point))
  }

  spec census = Census.of(places, width, element)
  claim is_tallied(census, cells, tallies)

  prove every cell in cells { census.names.count_of(cell.hexagon) == cell.names }
  prove every index, cell in cells {
    census.matches.count_of(cell.hexagon) == tallies[index].matches
  }
}

proof fn count_either(homes: [Hexagon], area: [Hexagon], last: Hexagon) {
  require not area.has(last)

  claim homes.count(home => (area + [last]).has(home))
    == homes.count(home => area.has(home)) + homes.count_of(last)

  if homes.size > 0 { count_either(homes[..homes.size - 1], area, last) }
}

// Adding up different hexagons counts each place in them once.
pub proof fn counts_add_up(homes: [Hexagon], area: [Hexagon]) {
  require area.all_distinct(hexagon => hexagon)

  claim area.sum(hexagon => homes.count_of(hexagon)) == homes.count(home => area.has(home))

  if area.last() is some(last) {
    rest = area[..area.size - 1]
    counts_add_up(homes, rest)
    count_either(homes, rest, last)
  }
}

// Adding up the tallies of the cells in an area counts the places in that area.
pub proof fn tallies_add_up(
  census: Census,
  cells: [Cell],
  tallies: [Tally],
  positions: [Size],
  is_inside: fn(Hexagon) -> Bool,
) {
  require is_tallied(census, cells, tallies)
  require positions.all_distinct(position => position)
  require every position in positions { position < cells.size }
  require every position, cell in cells { positions.has(position) == is_inside(cell.hexagon) }

  claim count_at(tallies, positions) == census.within(is_inside)

  area = positions.map(position => cells[position].hexagon)
  counts_add_up(census.names, area)
  counts_add_up(census.matches, area)
  count_same(census.names, home => area.has(home), is_inside)
  count_same(census.matches, home => area.has(home), is_inside)
}

pub proof fn all_tallies_add_up(census: Census, cells: [Cell], tallies: [Tally]) {
  require is_tallied(census, cells, tallies)

  claim count_all(tallies) == census.overall()

  area = cells.map(cell => cell.hexagon)
  counts_add_up(census.names, area)
  counts_add_up(census.matches, area)
  prove tallies.map(tally => tally.names) == area.map(hexagon => census.names.count_of(hexagon))
  prove tallies.map(tally => tally.matches) == area.map(hexagon => census.matches.count_of(hexagon))
}

// Every place is in one of the cells, and each cell's sum is of the places in it.
pub spec fn Census.is_summed(self, cells: [Cell], sums: [i128]) -> Bool {
  sums.size == cells.size
    and cells.all_distinct(cell => cell.hexagon)
    and (every weight in @weights {
      any cell in cells { cell.hexagon == weight.home }
    })
    and every index, cell in cells { sums[index] == @sum_at(cell.hexagon) }
}

proof fn area_sums_add_up(census: Census, area: [Hexagon]) {
  require area.all_distinct(hexagon => hexagon)

  claim area.sum(hexagon => census.sum_at(hexagon)) == census.sum_within(home => area.has(home))

  if area.last() is some(last) {
    rest = area[..area.size - 1]
    area_sums_add_up(census, rest)
  }
}

// Adding up the sums of the cells in an area adds up the places in that area.
pub proof fn sums_add_up(
  census: Census,
  cells: [Cell],
  sums: [i128],
  positions: [Size],
  is_inside: fn(Hexagon) -> Bool,
) {
  require census.is_summed(cells, sums)
  require positions.all_distinct(position => position)
  require every position in positions { position < cells.size }
  require every position, cell in cells { positions.has(position) == is_inside(cell.hexagon) }

  claim sum_at(sums, positions) == census.sum_within(is_inside)

  area = positions.map(position => cells[position].hexagon)
  area_sums_add_up(census, area)
}

// A sum over the decks is one over the places, if each deck's term is one over its own places.
pub proof fn sum_by_kind(
  places: [Place],
  by_kind: [Deck],
  term: fn(Deck) -> Int,
  is_counted: fn(Place) -> Bool,
  weight: fn(Int) -> Int,
) {
  require every kind, deck in by_kind {
    term(deck) == places.count(place => place.kind == kind and is_counted(place)) * weight(kind)
  }

  claim by_kind.sum(term)
    == places.sum(place => if place.kind < by_kind.size and is_counted(place) {
      weight(place.kind)
    } else {
      0
    })

  if by_kind.size > 0 {
    last = by_kind.size - 1
    sum_by_kind(places, by_kind[..last], term, is_counted, weight)
    one_more_kind(places, last, is_counted, weight)
  }
}

pub proof fn one_more_kind(
  places: [Place],
  last: Int,
  is_counted: fn(Place) -> Bool,
  weight: fn(Int) -> Int,
) {
  claim places.sum(place => if place.kind < last + 1 and is_counted(place) {
    weight(place.kind)
  } else {
    0
  })
    == places.sum(place => if place.kind < last and is_counted(place) {
      weight(place.kind)
    } else {
      0
    }) + places.count(place => place.kind == last and is_counted(place)) * weight(last)

  if places.size > 0 {
    one_more_kind(places[..places.size - 1], last, is_counted, weight)
  }
}

// Each deck has its kind's names and matches.
pub spec fn are_decks_of(
  by_kind: [Deck],
  places: [Place],
  element: Element,
  cells: [Cell],
  width: Width,
) -> Bool {
  lists_homes(by_kind, places, cells, width)
    and every kind, deck in by_kind { deck.matches == count_kind(places, element, kind).matches }
}

pub proof fn decks_add_up(
  places: [Place],
  width: Width,
  element: Element,
  cells: [Cell],
  tallies: [Tally],
  by_kind: [Deck],
) {
  spec census = Census.of(places, width, element)

  require is_tallied(census, cells, tallies)
    and are_decks_of(by_kind, places, element, cells, width)

  claim adds_up_to(by_kind, tallies)

  all_tallies_add_up(census, cells, tallies)
  sum_by_kind(places, by_kind, deck => deck.matches, place => place.has(element), _ => 1)
  prove every home, cell in cells {
    by_kind.sum(deck => deck.names_in(home)) == census.names.count_of(cell.hexagon)
  } by {
    sum_by_kind(
      places,
      by_kind,
      deck => deck.names_in(home),
      place => hexagons.containing(place.point, width) == cell.hexagon,
      _ => 1,
    )
  }
}

// What `Expectation.new` claims of its sums is enough.
pub proof fn places_are_summed(
  places: [Place],
  width: Width,
  element: Element,
  cells: [Cell],
  by_kind: [Deck],
  sums: [i128],
) {
  spec census = Census.of(places, width, element)

  require is_gathered(cells, places, width) and are_decks_of(by_kind, places, element, cells, width)
  require sums.size == cells.size
  require every home, sum in sums { sum == sum_in(home, by_kind, census.units()) }

  claim census.is_summed(cells, sums)

  prove every home, cell in cells { sums[home] == census.sum_at(cell.hexagon) } by {
    sum_by_kind(
      places,
      by_kind,
      deck => deck.names_in(home) * in_units(deck.matches, deck.homes.size, census.units()),
      place => hexagons.containing(place.point, width) == cell.hexagon,
      kind => kind_share(places, element, kind),
    )
  }
}

// With only one kind, every place has the survey's share, and nothing is rounded.
pub proof fn one_kind_is_exact(
  places: [Place],
  width: Width,
  element: Element,
  is_inside: fn(Hexagon) -> Bool,
) {
  require is_one_kind(places)

  spec census = Census.of(places, width, element)
  claim census.sum_within(is_inside)
    == census.within(is_inside).names * (census.matches.size * 1_000_000_000)

  prove every place in places { count_kind(places, element, place.kind) == census.overall() } by {
    count_same(
      places,
      each => each.kind == place.kind and each.has(element),
      each => each.has(element),
    )
  }

  equal_weights(census.weights, census.matches.size * 1_000_000_000, is_inside)
}

proof fn equal_weights(weights: [Weight], share: Int, is_inside: fn(Hexagon) -> Bool) {
  require every weight in weights { weight.share == share }

  claim weights.sum(weight => if is_inside(weight.home) { weight.share } else { 0 })
    == weights.count(weight => is_inside(weight.home)) * share

  if weights.size > 0 { equal_weights(weights[..weights.size - 1], share, is_inside) }
}
