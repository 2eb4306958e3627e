// Works out all that the picture shows: one grid of hexagons, and a map of it for each element.
import ./concentrations { Concentration }
import ./counting { Cell, Tally }
import ./elements { Element }
import ./hexagons { Width }
import ./shares { Share }
import ./sizing { Evidence }
import ./survey { Place }
import ./wording

// `tallies` and `shares` have an item for each of the atlas's cells.
pub data ElementMap {
  element: Element,
  overall: Tally,
  tallies: List<Tally>,
  shares: List<Share>,
  concentrations: List<Concentration>,
}

pub data Atlas { width: Width, evidence: Evidence, cells: List<Cell>, maps: List<ElementMap> }

pub fn build(places: [Place], wanted: [Element], width: Width, evidence: Evidence) -> Atlas {
  require not places.is_empty()

  cells = counting.gather(places.map(place => place.point), width)
  neighbors = counting.find_neighbors(cells)
  var maps = List<ElementMap>()
  for element in wanted {
    tallies = counting.tally(cells, places, width, element)
    maps.push(ElementMap {
      element,
      overall: counting.total(tallies),
      tallies,
      shares: shares.estimate_all(tallies, neighbors, evidence),
      concentrations: concentrations.find(tallies, neighbors, evidence),
    })
  }

  Atlas { width, evidence, cells, maps }
}

pub fn Atlas.summary(self) -> Text {
  names = wording.counted(@cells.sum(cell => cell.names), "name")
  sparse = @cells.count(cell => cell.names < @evidence)
  "{names} in {wording.counted(@cells.size, "hexagon")}, {wording.distance(@width)} wide "
    + "({sparse.with_commas()} with fewer than {@evidence.with_commas()} names)"
}
