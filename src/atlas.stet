// Works out all that the picture shows: one grid of hexagons, and a map of it for each element.
import ./census { Census, all_tallies_add_up, tallies_add_up }
import ./concentrations
import ./counting { Cell, Tally, count_all, count_at, is_mutual, lists_neighbors }
import ./elements { Element }
import ./hexagons { Hexagon, Width, holds, touches }
import ./shares { Share, is_topped_up }
import ./sizing { Evidence }
import ./survey { Place }
import ./wording

// `examples` are the commonest names there that have the element, so that a reader can see whether
// the spellings found what they were meant to.
pub data Finding { hexagons: List<Hexagon>, tally: Tally, examples: List<Text> }

// `tallies` and `shares` have an item for each of the atlas's cells.
pub data ElementMap {
  element: Element,
  overall: Tally,
  tallies: List<Tally>,
  shares: List<Share>,
  findings: List<Finding>,
}

pub data Atlas { width: Width, evidence: Evidence, cells: List<Cell>, maps: List<ElementMap> }

fn commonest_names(places: [Place], area: [Hexagon], width: Width, element: Element) -> List<Text> {
  inside = Set.of(area)
  var counts = Map<Text, Int>()
  for place in places {
    if inside.has(hexagons.containing(place.point, width)) and element.is_in(place.key) {
      counts.increment(place.name)
    }
  }

  ranked = counts.entry_list().sorted_by(entry => (-entry.value, entry.key[..]))
  ranked.first_items(3).map(entry => entry.key)
}

// Each hexagon's tally counts the places in it, and what its share borrows is counted from the
// places in the hexagons that touch it.
pub spec fn has_true_shares(map: ElementMap, cells: [Cell], census: Census, evidence: Int) -> Bool {
  opaque

  map.overall.count() == census.overall()
    and census.is_tallied(cells, map.tallies)
    and map.shares.size == cells.size
    and every index, cell in cells {
      nearby = census.within(other => touches(cell.hexagon, other))
      is_topped_up(map.shares[index], census.at(cell.hexagon), nearby, census.overall(), evidence)
    }
}

fn map_element(
  places: [Place],
  element: Element,
  cells: [Cell],
  neighbors: [List<Size>],
  width: Width,
  evidence: Evidence,
) -> ElementMap {
  proved require is_gathered(cells, places, width)
  proved require neighbors.size == cells.size and is_mutual(neighbors)
  proved require every index, cell in cells {
    lists_neighbors(neighbors[index], cell.hexagon, cells)
  }

  spec census = Census.of(places, width, element)
  claim result.element == element
  claim has_true_shares(result, cells, census, evidence)

  tallies = counting.tally(cells, places, width, element)
  prove every cell in cells { census.names.count_of(cell.hexagon) == cell.names }
  prove every index, cell in cells {
    census.matches.count_of(cell.hexagon) == tallies[index].matches
  }

  prove census.is_tallied(cells, tallies)
  proof all_tallies_add_up(census, cells, tallies)
  prove every index, cell in cells {
    count_at(tallies, neighbors[index]) == census.within(other => touches(cell.hexagon, other))
  } by {
    tallies_add_up(census, cells, tallies, neighbors[index], other => touches(cell.hexagon, other))
  }

  var findings = List<Finding>()
  for found in concentrations.find(tallies, neighbors, evidence) {
    area = found.cells.map(index => cells[index].hexagon)
    examples = commonest_names(places, area, width, element)
    findings.push(Finding { hexagons: area, tally: found.tally, examples })
  }

  ElementMap {
    element,
    overall: counting.total(tallies),
    tallies,
    shares: shares.estimate_all(tallies, neighbors, evidence),
    findings,
  }
}

// The cells are the hexagons that hold a place, each with its number of them.
pub spec fn is_gathered(cells: [Cell], places: [Place], width: Width) -> Bool {
  cells.all_distinct(cell => cell.hexagon)
    and (every cell in cells {
      cell.names > 0
        and cell.names == places.count(place => holds(cell.hexagon, width, place.point))
    })
    and every place in places {
      any cell in cells { cell.hexagon == hexagons.containing(place.point, width) }
    }
}

pub fn build(places: [Place], wanted: [Element], width: Width, evidence: Evidence) -> Atlas {
  require not places.is_empty()

  claim result.width == width and result.evidence == evidence
  claim is_gathered(result.cells, places, width)
  claim result.maps.size == wanted.size
  claim every index, map in result.maps {
    census = Census.of(places, width, wanted[index])
    map.element == wanted[index] and has_true_shares(map, result.cells, census, evidence)
  }

  cells = counting.gather(places.map(place => place.point), width)
  neighbors = counting.find_neighbors(cells)
  maps = wanted.map(element => map_element(places, element, cells, neighbors, width, evidence))
  Atlas { width, evidence, cells, maps }
}

pub fn Atlas.summary(self) -> Text {
  names = wording.counted(@cells.sum(cell => cell.names), "name")
  sparse = @cells.count(cell => cell.names < @evidence)
  "{names} in {wording.counted(@cells.size, "hexagon")}, {wording.distance(@width)} wide "
    + "({sparse.with_commas()} with fewer than {@evidence.with_commas()} names)"
}
