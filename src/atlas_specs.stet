// The terms in which `atlas.build` claims that its maps are true to the survey. None of this runs.
// Each `has_` or `expects_` term is proved in the file of lemmas/ that's named after it.
import ./atlas { ElementMap, Grid }
import ./census { Census, count_kind, lies_in }
import ./concentrations { stands_out, which_are_high }
import ./counting { Cell, Count, Tally, is_mutual, lists_neighbors, lists_others_once }
import ./decks { lists_homes }
import ./elements { Element }
import ./expectation { is_average, is_survey_share, is_topped_up_average }
import ./hexagons { Hexagon, Width, are_connected, holds, touches }
import ./shares { is_topped_up }
import ./survey { Place }

// The cells are the hexagons that hold a place, each with its number of them.
pub spec fn is_gathered(cells: [Cell], places: [Place], width: Width) -> Bool {
  cells.all_distinct(cell => cell.hexagon)
    and (every cell in cells {
      cell.names > 0
        and cell.names == places.count(place => holds(cell.hexagon, width, place.point))
    })
    and every place in places {
      any cell in cells { cell.hexagon == hexagons.containing(place.point, width) }
    }
}

// The grid has the places' cells, those cells' neighbors, and the places' decks with no matches.
pub spec fn is_grid_of(grid: Grid, places: [Place]) -> Bool {
  is_gathered(grid.cells, places, grid.width)
    and grid.neighbors.size == grid.cells.size
    and (every index, cell in grid.cells {
      lists_neighbors(grid.neighbors[index], cell.hexagon, grid.cells)
    })
    and is_mutual(grid.neighbors)
    and lists_others_once(grid.neighbors)
    and lists_homes(grid.decks, places, grid.cells, grid.width)
    and every deck in grid.decks { deck.matches == 0 }
}

// Every place is in one of the cells, and each cell's tally counts the places in it.
pub spec fn is_tallied(census: Census, cells: [Cell], tallies: [Tally]) -> Bool {
  tallies.size == cells.size
    and cells.all_distinct(cell => cell.hexagon)
    and (every home in census.names {
      any cell in cells { cell.hexagon == home }
    })
    and (every home in census.matches {
      any cell in cells { cell.hexagon == home }
    })
    and every index, cell in cells { tallies[index].count() == census.at(cell.hexagon) }
}

// Each hexagon's tally counts the places in it, and what its share borrows is counted from the
// places in the hexagons that touch it.
pub spec fn has_true_shares(map: ElementMap, cells: [Cell], census: Census, evidence: Int) -> Bool {
  opaque

  map.overall.count() == census.overall()
    and is_tallied(census, cells, map.tallies)
    and map.shares.size == cells.size
    and every index, cell in cells {
      nearby = census.within(other => touches(cell.hexagon, other))
      is_topped_up(map.shares[index], census.at(cell.hexagon), nearby, census.overall(), evidence)
    }
}

// Each hexagon's expected share is the average of its places' kinds' shares, topped up from the
// places in the hexagons that touch it.
pub spec fn has_true_expectations(
  map: ElementMap,
  cells: [Cell],
  census: Census,
  evidence: Int,
) -> Bool {
  opaque

  map.expected.size == cells.size and every index, cell in cells {
    is_topped_up_average(
      map.expected[index],
      census.at(cell.hexagon).names,
      census.sum_at(cell.hexagon),
      census.within(other => touches(cell.hexagon, other)).names,
      census.sum_within(other => touches(cell.hexagon, other)),
      census.overall(),
      evidence,
    )
  }
}

// The area is connected, and all of its hexagons show a high share.
pub spec fn is_high_area(area: [Hexagon], cells: [Cell], shows_high: [Bool]) -> Bool {
  area.size > 0
    and area.all_distinct(hexagon => hexagon)
    and are_connected(area)
    and (every hexagon in area {
      any cell in cells { cell.hexagon == hexagon }
    })
    and shows_high.size == cells.size
    and every index, cell in cells {
      if area.has(cell.hexagon) { shows_high[index] }
    }
}

// No other high hexagon touches the area.
pub spec fn is_hexagon_group(area: [Hexagon], cells: [Cell], shows_high: [Bool]) -> Bool {
  opaque

  is_high_area(area, cells, shows_high) and every index, cell in cells {
    if shows_high[index] and not area.has(cell.hexagon) {
      every hexagon in area { not touches(hexagon, cell.hexagon) }
    }
  }
}

// The area is its first hexagon, alone or with all the high ones that touch it.
pub spec fn is_hexagon_core(area: [Hexagon], cells: [Cell], shows_high: [Bool]) -> Bool {
  opaque

  is_high_area(area, cells, shows_high)
    and (area.size == 1 or every index, cell in cells {
      area.has(cell.hexagon)
        == (cell.hexagon == area[0] or (shows_high[index] and touches(area[0], cell.hexagon)))
    })
}

pub spec fn never_meet(area: [Hexagon], other: [Hexagon]) -> Bool {
  opaque

  every hexagon in area {
    every each in other { hexagon != each and not touches(hexagon, each) }
  }
}

// Each finding is a whole group or a core. Its tally and its expected share are of the places in
// it, and those alone make it stand out. No two findings overlap or touch.
pub spec fn has_true_findings(map: ElementMap, cells: [Cell], census: Census) -> Bool {
  opaque

  shows_high = which_are_high(map.shares, map.expected)
  (every found in map.findings {
    (is_hexagon_group(found.hexagons, cells, shows_high)
        or is_hexagon_core(found.hexagons, cells, shows_high))
      and found.tally.count() == census.within(hexagon => found.hexagons.has(hexagon))
      and is_average(
        found.expected,
        census.sum_within(hexagon => found.hexagons.has(hexagon)),
        found.tally.names,
        census.units(),
      )
      and stands_out(found.tally.count(), found.expected)
  })
    and every later in 0..map.findings.size {
      every earlier in 0..later {
        never_meet(map.findings[earlier].hexagons, map.findings[later].hexagons)
      }
    }
}

// Every hexagon and every finding is compared with exactly the survey's share.
pub spec fn expects_survey_share(map: ElementMap, census: Census) -> Bool {
  opaque

  (every share in map.expected { is_survey_share(share, census.overall()) })
    and every found in map.findings { is_survey_share(found.expected, census.overall()) }
}

pub spec fn count_kind_within(
  places: [Place],
  width: Width,
  element: Element,
  kind: Int,
  area: [Hexagon],
) -> Count {
  Count {
    names: places.count(place => place.kind == kind and lies_in(place, area, width)),
    matches: places.count(
      place => place.kind == kind and (lies_in(place, area, width) and place.has(element))
    ),
  }
}

// The element's exact share of some kind's names is greater in the area than in the whole survey.
pub spec fn has_raised_kind(
  places: [Place],
  width: Width,
  element: Element,
  area: [Hexagon],
) -> Bool {
  opaque

  any kind: Int {
    inside = count_kind_within(places, width, element, kind, area)
    overall = count_kind(places, element, kind)
    inside.matches * overall.names > overall.matches * inside.names
  }
}

// Some name of this kind lacks the element.
pub spec fn sometimes_lacks(places: [Place], element: Element, kind: Int) -> Bool {
  any place in places { place.kind == kind and not place.has(element) }
}

// At least three places in the area have the element, though others of their kinds lack it.
pub spec fn has_three_telling_matches(
  places: [Place],
  width: Width,
  element: Element,
  area: [Hexagon],
) -> Bool {
  opaque

  places.count(
    place => lies_in(place, area, width)
      and place.has(element)
      and sometimes_lacks(places, element, place.kind)
  ) >= 3
}
