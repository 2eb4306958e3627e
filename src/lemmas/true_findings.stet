// Proves `has_true_findings`: what holds of positions in the list of cells holds of their hexagons.
import ../atlas { ElementMap, Finding, Grid }
import ../atlas_specs {
  has_true_findings, is_grid_of, is_hexagon_core, is_hexagon_group, is_tallied, never_meet,
}
import ../census { Census }
import ../concentrations {
  Concentration, all_apart, are_apart, is_core, is_group, is_sound, which_are_high,
}
import ../counting { Cell, Tally, count_at, lists_neighbors }
import ../expectation { Expectation, is_average, sum_at }
import ../hexagons { Hexagon }
import ../survey { Place }
import ./true_expectations { is_summed, sums_add_up }
import ./true_shares { tallies_add_up }

spec fn is_at(area: [Hexagon], positions: [Size], cells: [Cell]) -> Bool {
  area.size == positions.size and every index, position in positions {
    position < cells.size and area[index] == cells[position].hexagon
  }
}

pub spec fn is_finding_for(finding: Finding, found: Concentration, cells: [Cell]) -> Bool {
  is_at(finding.hexagons, found.cells, cells)
    and finding.tally == found.tally
    and finding.expected == found.expected
}

// The map has a finding for each of these concentrations, and each is as `concentrations.find`
// claims.
pub spec fn are_findings_for(
  map: ElementMap,
  outlined: [Concentration],
  grid: Grid,
  expected: Expectation,
) -> Bool {
  map.findings.size == outlined.size and every index, found in outlined {
    is_finding_for(map.findings[index], found, grid.cells)
      and is_sound(
        found,
        map.tallies,
        expected,
        which_are_high(map.shares, map.expected),
        grid.neighbors,
      )
  }
}

// A group or a core of positions in the lists of neighbors is one of hexagons on the map.
proof fn shape_on_map(
  area: [Hexagon],
  positions: [Size],
  cells: [Cell],
  neighbors: [List<Size>],
  shows_high: [Bool],
) {
  require cells.all_distinct(cell => cell.hexagon)
  require neighbors.size == cells.size and shows_high.size == cells.size
  require every index, cell in cells { lists_neighbors(neighbors[index], cell.hexagon, cells) }
  require is_at(area, positions, cells)

  claim if is_group(positions, shows_high, neighbors) { is_hexagon_group(area, cells, shows_high) }
  claim if is_core(positions, shows_high, neighbors) { is_hexagon_core(area, cells, shows_high) }

  prove every position, cell in cells { area.has(cell.hexagon) == positions.has(position) }
}

proof fn apart_on_map(
  first_area: [Hexagon],
  second_area: [Hexagon],
  first: [Size],
  second: [Size],
  cells: [Cell],
  neighbors: [List<Size>],
) {
  require cells.all_distinct(cell => cell.hexagon) and neighbors.size == cells.size
  require every index, cell in cells { lists_neighbors(neighbors[index], cell.hexagon, cells) }
  require is_at(first_area, first, cells) and is_at(second_area, second, cells)
  require are_apart(first, second, neighbors)

  claim never_meet(first_area, second_area)
}

// What's counted at some positions is what the places in their hexagons add up to.
proof fn counts_on_map(
  census: Census,
  area: [Hexagon],
  positions: [Size],
  cells: [Cell],
  tallies: [Tally],
  sums: [i128],
) {
  require is_tallied(census, cells, tallies) and is_summed(census, cells, sums)
  require is_at(area, positions, cells) and positions.all_distinct(position => position)

  claim count_at(tallies, positions) == census.within(hexagon => area.has(hexagon))
  claim sum_at(sums, positions) == census.sum_within(hexagon => area.has(hexagon))

  // No hexagon has two cells, so the area takes in no cell at any other position.
  prove every position, cell in cells { area.has(cell.hexagon) == positions.has(position) }

  tallies_add_up(census, cells, tallies, positions, hexagon => area.has(hexagon))
  sums_add_up(census, cells, sums, positions, hexagon => area.has(hexagon))
}

pub proof fn findings_are_true(
  map: ElementMap,
  grid: Grid,
  places: [Place],
  expected: Expectation,
  outlined: [Concentration],
) {
  spec census = Census.of(places, grid.width, map.element)

  require is_grid_of(grid, places) and is_tallied(census, grid.cells, map.tallies)
  require expected.units == census.units() and is_summed(census, grid.cells, expected.sums)
  require map.shares.size == grid.cells.size
  require are_findings_for(map, outlined, grid, expected) and all_apart(outlined, grid.neighbors)

  claim has_true_findings(map, grid.cells, census)

  shows_high = which_are_high(map.shares, map.expected)
  prove every index, found in map.findings {
    is_hexagon_group(found.hexagons, grid.cells, shows_high)
      or is_hexagon_core(found.hexagons, grid.cells, shows_high)
  } by {
    shape_on_map(found.hexagons, outlined[index].cells, grid.cells, grid.neighbors, shows_high)
  }

  prove every index, found in map.findings {
    found.tally.count() == census.within(hexagon => found.hexagons.has(hexagon))
      and is_average(
        found.expected,
        census.sum_within(hexagon => found.hexagons.has(hexagon)),
        found.tally.names,
        census.units(),
      )
  } by {
    counts_on_map(
      census,
      found.hexagons,
      outlined[index].cells,
      grid.cells,
      map.tallies,
      expected.sums,
    )
  }

  prove every later in 0..map.findings.size {
    every earlier in 0..later {
      never_meet(map.findings[earlier].hexagons, map.findings[later].hexagons)
    }
  } by {
    apart_on_map(
      map.findings[earlier].hexagons,
      map.findings[later].hexagons,
      outlined[earlier].cells,
      outlined[later].cells,
      grid.cells,
      grid.neighbors,
    )
  }
}
