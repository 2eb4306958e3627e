// Works out all that the picture shows: one grid of hexagons, and a map of it for each element.
import ./concentrations
import ./counting { Cell, Tally }
import ./elements { Element }
import ./hexagons { Hexagon, Width }
import ./shares { Share }
import ./sizing { Evidence }
import ./survey { Place }
import ./wording

// `examples` are the commonest names there that have the element, so that a reader can see whether
// the spellings found what they were meant to.
pub data Finding { hexagons: List<Hexagon>, tally: Tally, examples: List<Text> }

// `tallies` and `shares` have an item for each of the atlas's cells.
pub data ElementMap {
  element: Element,
  overall: Tally,
  tallies: List<Tally>,
  shares: List<Share>,
  findings: List<Finding>,
}

pub data Atlas { width: Width, evidence: Evidence, cells: List<Cell>, maps: List<ElementMap> }

fn commonest_names(places: [Place], area: [Hexagon], width: Width, element: Element) -> List<Text> {
  inside = Set.of(area)
  var counts = Map<Text, Int>()
  for place in places {
    if inside.has(hexagons.containing(place.point, width)) and element.is_in(place.key) {
      counts.increment(place.name)
    }
  }

  ranked = counts.entry_list().sorted_by(entry => (-entry.value, entry.key[..]))
  ranked.first_items(3).map(entry => entry.key)
}

pub fn build(places: [Place], wanted: [Element], width: Width, evidence: Evidence) -> Atlas {
  require not places.is_empty()

  cells = counting.gather(places.map(place => place.point), width)
  neighbors = counting.find_neighbors(cells)
  var maps = List<ElementMap>()
  for element in wanted {
    tallies = counting.tally(cells, places, width, element)
    var findings = List<Finding>()
    for found in concentrations.find(tallies, neighbors, evidence) {
      area = found.cells.map(index => cells[index].hexagon)
      examples = commonest_names(places, area, width, element)
      findings.push(Finding { hexagons: area, tally: found.tally, examples })
    }

    maps.push(ElementMap {
      element,
      overall: counting.total(tallies),
      tallies,
      shares: shares.estimate_all(tallies, neighbors, evidence),
      findings,
    })
  }

  Atlas { width, evidence, cells, maps }
}

pub fn Atlas.summary(self) -> Text {
  names = wording.counted(@cells.sum(cell => cell.names), "name")
  sparse = @cells.count(cell => cell.names < @evidence)
  "{names} in {wording.counted(@cells.size, "hexagon")}, {wording.distance(@width)} wide "
    + "({sparse.with_commas()} with fewer than {@evidence.with_commas()} names)"
}
