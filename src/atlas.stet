// Works out all that the picture shows: one grid of hexagons, and a map of it for each element.
import ./atlas_specs {
  expects_survey_share, has_raised_kind, has_three_telling_matches, has_true_expectations,
  has_true_findings, has_true_shares, is_gathered, never_meet,
}
import ./census { Census, is_one_kind }
import ./concentrations { which_are_high }
import ./counting { Cell, Tally, count_at, is_mutual, lists_neighbors, lists_others_once }
import ./decks { Deck, lists_homes }
import ./elements { Element }
import ./expectation { Expectation, is_average, sum_at }
import ./hexagons { Hexagon, Width, touches }
import ./kinds { Kinds }
import ./lemmas/deck_sums { decks_add_up }
import ./lemmas/raised_kind { some_kind_is_raised }
import ./lemmas/survey_share { one_kind_is_pooled }
import ./lemmas/telling_matches { all_certain_are_counted, three_matches_are_telling }
import ./lemmas/true_expectations { places_are_summed, sums_add_up }
import ./lemmas/true_findings { apart_on_map, is_at, shape_on_map }
import ./lemmas/true_shares { all_tallies_add_up, places_are_tallied, tallies_add_up }
import ./shares { Share }
import ./sizing { Evidence }
import ./survey { Place }
import ./wording

// `examples` are the commonest names there that have the element, so that a reader can see whether
// the spellings found what they were meant to.
pub data Finding { hexagons: List<Hexagon>, tally: Tally, expected: Share, examples: List<Text> }

// `tallies`, `shares` and `expected` have an item for each of the atlas's cells, and `by_kind` for
// each kind.
pub data ElementMap {
  element: Element,
  overall: Tally,
  by_kind: List<Tally>,
  tallies: List<Tally>,
  shares: List<Share>,
  expected: List<Share>,
  findings: List<Finding>,
}

// With no `kinds`, all the names are of one kind, which the picture doesn't mention.
pub data Atlas {
  width: Width,
  evidence: Evidence,
  kinds: Kinds?,
  cells: List<Cell>,
  maps: List<ElementMap>,
}

// The names in each hexagon that have the element, each in a form that shows it.
fn matching_names(
  places: [Place],
  width: Width,
  element: Element,
  is_match: [Bool],
) -> Map<Hexagon, List<Text>> {
  var names = Map<Hexagon, List<Text>>()
  for index, place in places {
    if is_match[index] {
      form = place.form_with(element) else panic("the place has the element")
      names.get_or_insert(hexagons.containing(place.point, width), []).push(form)
    }
  }

  names
}

fn commonest_names(area: [Hexagon], names: Map<Hexagon, List<Text>>) -> List<Text> {
  var counts = Map<Text, Int>()
  for hexagon in area {
    // A sparse hexagon may be in a concentration with no match of its own.
    here = names.get(hexagon) else continue
    for name in here { counts.increment(name) }
  }

  ranked = counts.entry_list().sorted_by(entry => (-entry.value, entry.key[..]))
  ranked.first_items(3).map(entry => entry.key)
}

fn hexagons_at(cells: [Cell], positions: [Size]) -> List<Hexagon> {
  claim is_at(result, positions, cells)
  claim if cells.all_distinct(cell => cell.hexagon) {
    every position, cell in cells { result.has(cell.hexagon) == positions.has(position) }
  }

  positions.map(position => cells[position].hexagon)
}

fn map_element(
  places: [Place],
  element: Element,
  cells: [Cell],
  neighbors: [List<Size>],
  unmatched: [Deck],
  width: Width,
  evidence: Evidence,
) -> ElementMap {
  proved require is_gathered(cells, places, width)
  proved require lists_homes(unmatched, places, cells, width)
  proved require every deck in unmatched { deck.matches == 0 }
  proved require neighbors.size == cells.size
    and is_mutual(neighbors)
    and lists_others_once(neighbors)
  proved require every index, cell in cells {
    lists_neighbors(neighbors[index], cell.hexagon, cells)
  }

  spec census = Census.of(places, width, element)
  claim result.element == element
  claim has_true_shares(result, cells, census, evidence)
  claim has_true_expectations(result, cells, census, evidence)
  claim has_true_findings(result, cells, census)
  claim if is_one_kind(places) { expects_survey_share(result, census) } by {
    one_kind_is_pooled(result, cells, places, width, element, evidence)
  }

  claim every found in result.findings {
    has_raised_kind(places, width, element, found.hexagons)
  } by {
    some_kind_is_raised(places, width, element, found.hexagons, found.expected)
  }

  claim every found in result.findings {
    has_three_telling_matches(places, width, element, found.hexagons)
  }

  tallies = counting.tally(cells, places, width, element)
  proof places_are_tallied(places, width, element, cells, tallies)
  proof all_tallies_add_up(census, cells, tallies)
  prove every index, cell in cells {
    count_at(tallies, neighbors[index]) == census.within(other => touches(cell.hexagon, other))
  } by {
    tallies_add_up(census, cells, tallies, neighbors[index], other => touches(cell.hexagon, other))
  }

  is_match = places.map(place => place.has(element))
  matched = decks.with_matches(unmatched, places, is_match)
  proof decks_add_up(places, width, element, cells, tallies, matched)
  by_kind = matched.map(deck => deck.tally())
  shown = shares.estimate_all(tallies, neighbors, evidence)
  expected = Expectation(matched, tallies, neighbors, evidence)
  proof places_are_summed(places, width, element, cells, matched, expected.sums)
  proof all_certain_are_counted(places, width, element, cells, matched, expected.certain)
  prove every index, cell in cells {
    sum_at(expected.sums, neighbors[index])
      == census.sum_within(other => touches(cell.hexagon, other))
  } by {
    sums_add_up(
      census,
      cells,
      expected.sums,
      neighbors[index],
      other => touches(cell.hexagon, other),
    )
  }

  outlined = concentrations.find(tallies, matched, expected, neighbors, evidence)
  names = matching_names(places, width, element, is_match)
  var findings = List<Finding>()
  for done, found in outlined {
    invariant findings.size == done

    area = hexagons_at(cells, found.cells)
    proof shape_on_map(area, found.cells, cells, neighbors, which_are_high(shown, expected.shares))
    proof tallies_add_up(census, cells, tallies, found.cells, hexagon => area.has(hexagon))
    proof sums_add_up(census, cells, expected.sums, found.cells, hexagon => area.has(hexagon))
    proof three_matches_are_telling(
      places, width, element, cells, expected.certain, found.cells, area,
    )

    // The expected share is of the places in the area. Saying so here keeps the proof quick.
    prove is_average(
      found.expected,
      census.sum_within(hexagon => area.has(hexagon)),
      found.tally.names,
      census.units(),
    )
    examples = commonest_names(area, names)
    findings.push(Finding {
      hexagons: area,
      tally: found.tally,
      expected: found.expected,
      examples,
    })
  }

  prove every later in 0..findings.size {
    every earlier in 0..later {
      never_meet(findings[earlier].hexagons, findings[later].hexagons)
    }
  } by {
    apart_on_map(
      findings[earlier].hexagons,
      findings[later].hexagons,
      outlined[earlier].cells,
      outlined[later].cells,
      cells,
      neighbors,
    )
  }

  ElementMap {
    element,
    overall: counting.total(tallies),
    by_kind,
    tallies,
    shares: shown,
    expected: expected.shares,
    findings,
  }
}

pub fn build(
  places: [Place],
  wanted: [Element],
  width: Width,
  evidence: Evidence,
  kinds: Kinds? = none,
) -> Atlas {
  require not places.is_empty()

  claim result.width == width and result.evidence == evidence
  claim is_gathered(result.cells, places, width)
  claim result.maps.size == wanted.size
  claim every index, map in result.maps {
    census = Census.of(places, width, wanted[index])
    map.element == wanted[index]
      and has_true_shares(map, result.cells, census, evidence)
      and has_true_expectations(map, result.cells, census, evidence)
      and has_true_findings(map, result.cells, census)
      and if is_one_kind(places) { expects_survey_share(map, census) }
  }

  // A district is never outlined just for its mix of kinds.
  claim every index, map in result.maps {
    every found in map.findings {
      has_raised_kind(places, width, wanted[index], found.hexagons)
    }
  }

  // Nor does a kind that always has the element make up an outline's three matches.
  claim every index, map in result.maps {
    every found in map.findings {
      has_three_telling_matches(places, width, wanted[index], found.hexagons)
    }
  }

  cells = counting.gather(places.map(place => place.point), width)
  neighbors = counting.find_neighbors(cells)
  unmatched = decks.gather(places, cells, width)
  maps = wanted.map(
    element => map_element(places, element, cells, neighbors, unmatched, width, evidence)
  )
  Atlas { width, evidence, kinds, cells, maps }
}

pub fn Atlas.summary(self) -> Text {
  names = wording.counted(@cells.sum(cell => cell.names), "name")
  sparse = @cells.count(cell => cell.names < @evidence)
  "{names} in {wording.counted(@cells.size, "hexagon")}, {wording.distance(@width)} wide "
    + "({sparse.with_commas()} with fewer than {@evidence.with_commas()} names)"
}
