// Works out all that the picture shows: one grid of hexagons, and a map of it for each element.
import ./atlas_specs {
  expects_survey_share, has_raised_kind, has_three_telling_matches, has_true_expectations,
  has_true_findings, has_true_shares, is_gathered, is_grid_of,
}
import ./census { Census, is_one_kind }
import ./concentrations { Concentration }
import ./counting { Cell, Tally }
import ./decks { Deck }
import ./elements { Element }
import ./expectation { Expectation }
import ./hexagons { Hexagon, Width }
import ./kinds { Kinds }
import ./lemmas/deck_sums { decks_add_up }
import ./lemmas/raised_kind { some_kind_is_raised }
import ./lemmas/survey_share { one_kind_is_pooled }
import ./lemmas/telling_matches { all_matches_are_telling }
import ./lemmas/true_expectations { expectations_are_true }
import ./lemmas/true_findings { findings_are_true, is_finding_for }
import ./lemmas/true_shares { places_are_tallied, shares_are_true }
import ./shares { Share }
import ./sizing { Evidence }
import ./survey { Place }
import ./wording

// `examples` are the commonest names there that have the element, so that a reader can see whether
// the spellings found what they were meant to.
pub data Finding { hexagons: List<Hexagon>, tally: Tally, expected: Share, examples: List<Text> }

// `tallies`, `shares` and `expected` have an item for each of the atlas's cells, and `by_kind` for
// each kind.
pub data ElementMap {
  element: Element,
  overall: Tally,
  by_kind: List<Tally>,
  tallies: List<Tally>,
  shares: List<Share>,
  expected: List<Share>,
  findings: List<Finding>,
}

// With no `kinds`, all the names are of one kind, which the picture doesn't mention.
pub data Atlas {
  width: Width,
  evidence: Evidence,
  kinds: Kinds?,
  cells: List<Cell>,
  maps: List<ElementMap>,
}

// What all of an atlas's maps share. `neighbors` has an item for each cell, and `decks` for each
// kind, with no matches yet.
pub data Grid { width: Width, cells: List<Cell>, neighbors: List<List<Size>>, decks: List<Deck> }

fn Grid.new(places: [Place], width: Width) -> Grid {
  claim result.width == width and is_grid_of(result, places)

  cells = counting.gather(places.map(place => place.point), width)
  neighbors = counting.find_neighbors(cells)
  unmatched = decks.gather(places, cells, width)
  Grid { width, cells, neighbors, decks: unmatched }
}

// The names in each hexagon that have the element, each in a form that shows it.
fn matching_names(
  places: [Place],
  width: Width,
  element: Element,
  is_match: [Bool],
) -> Map<Hexagon, List<Text>> {
  var names = Map<Hexagon, List<Text>>()
  for index, place in places {
    if is_match[index] {
      form = place.form_with(element) else panic("the place has the element")
      names.get_or_insert(hexagons.containing(place.point, width), []).push(form)
    }
  }

  names
}

fn commonest_names(area: [Hexagon], names: Map<Hexagon, List<Text>>) -> List<Text> {
  var counts = Map<Text, Int>()
  for hexagon in area {
    // A sparse hexagon may be in a concentration with no match of its own.
    here = names.get(hexagon) else continue
    for name in here { counts.increment(name) }
  }

  ranked = counts.entry_list().sorted_by(entry => (-entry.value, entry.key[..]))
  ranked.first_items(3).map(entry => entry.key)
}

fn describe(found: Concentration, cells: [Cell], names: Map<Hexagon, List<Text>>) -> Finding {
  claim is_finding_for(result, found, cells)

  area = found.cells.map(position => cells[position].hexagon)
  examples = commonest_names(area, names)
  Finding { hexagons: area, tally: found.tally, expected: found.expected, examples }
}

fn map_element(places: [Place], element: Element, grid: Grid, evidence: Evidence) -> ElementMap {
  proved require is_grid_of(grid, places)

  spec census = Census.of(places, grid.width, element)
  claim result.element == element
  claim has_true_shares(result, grid.cells, census, evidence)
  claim has_true_expectations(result, grid.cells, census, evidence)
  claim has_true_findings(result, grid.cells, census)
  claim if is_one_kind(places) { expects_survey_share(result, census) } by {
    one_kind_is_pooled(result, grid.cells, places, grid.width, element, evidence)
  }

  claim every found in result.findings {
    has_raised_kind(places, grid.width, element, found.hexagons)
  } by {
    some_kind_is_raised(places, grid.width, element, found.hexagons, found.expected)
  }

  claim every found in result.findings {
    has_three_telling_matches(places, grid.width, element, found.hexagons)
  }

  tallies = counting.tally(grid.cells, places, grid.width, element)
  is_match = places.map(place => place.has(element))
  matched = decks.with_matches(grid.decks, places, is_match)
  proof places_are_tallied(places, grid.width, element, grid.cells, tallies)
  proof decks_add_up(places, grid.width, element, grid.cells, tallies, matched)

  by_kind = matched.map(deck => deck.tally())
  shown = shares.estimate_all(tallies, grid.neighbors, evidence)
  expected = Expectation(matched, tallies, grid.neighbors, evidence)
  spec decks_used = matched  // The code moves these two, and the proofs still need them.
  spec expectation_used = expected
  outlined = concentrations.find(tallies, matched, expected, grid.neighbors, evidence)
  names = matching_names(places, grid.width, element, is_match)
  findings = outlined.map(found => describe(found, grid.cells, names))
  map = ElementMap {
    element,
    overall: counting.total(tallies),
    by_kind,
    tallies,
    shares: shown,
    expected: expected.shares,
    findings,
  }

  proof shares_are_true(map, grid, places, evidence)
  proof expectations_are_true(map, grid, places, evidence, decks_used, expectation_used)
  proof findings_are_true(map, grid, places, expectation_used, outlined)
  proof all_matches_are_telling(map, grid, places, decks_used, expectation_used, outlined)
  map
}

pub fn build(
  places: [Place],
  wanted: [Element],
  width: Width,
  evidence: Evidence,
  kinds: Kinds? = none,
) -> Atlas {
  require not places.is_empty()

  claim result.width == width and result.evidence == evidence
  claim is_gathered(result.cells, places, width)
  claim result.maps.size == wanted.size
  claim every index, map in result.maps {
    census = Census.of(places, width, wanted[index])
    map.element == wanted[index]
      and has_true_shares(map, result.cells, census, evidence)
      and has_true_expectations(map, result.cells, census, evidence)
      and has_true_findings(map, result.cells, census)
      and if is_one_kind(places) { expects_survey_share(map, census) }
  }

  // A district is never outlined just for its mix of kinds.
  claim every index, map in result.maps {
    every found in map.findings {
      has_raised_kind(places, width, wanted[index], found.hexagons)
    }
  }

  // Nor does a kind that always has the element make up an outline's three matches.
  claim every index, map in result.maps {
    every found in map.findings {
      has_three_telling_matches(places, width, wanted[index], found.hexagons)
    }
  }

  grid = Grid(places, width)
  maps = wanted.map(element => map_element(places, element, grid, evidence))
  Atlas { width, evidence, kinds, cells: take grid.cells, maps }
}

pub fn Atlas.summary(self) -> Text {
  names = wording.counted(@cells.sum(cell => cell.names), "name")
  sparse = @cells.count(cell => cell.names < @evidence)
  "{names} in {wording.counted(@cells.size, "hexagon")}, {wording.distance(@width)} wide "
    + "({sparse.with_commas()} with fewer than {@evidence.with_commas()} names)"
}
