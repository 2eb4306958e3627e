// Toward `has_true_findings`: what holds of positions in the list of cells holds of their hexagons.
import ../atlas_specs { is_hexagon_core, is_hexagon_group, never_meet }
import ../concentrations { are_apart, is_core, is_group }
import ../counting { Cell, lists_neighbors }
import ../hexagons { Hexagon }

pub spec fn is_at(area: [Hexagon], positions: [Size], cells: [Cell]) -> Bool {
  area.size == positions.size and every index, position in positions {
    position < cells.size and area[index] == cells[position].hexagon
  }
}

// A group or a core of positions in the lists of neighbors is one of hexagons on the map.
pub proof fn shape_on_map(
  area: [Hexagon],
  positions: [Size],
  cells: [Cell],
  neighbors: [List<Size>],
  shows_high: [Bool],
) {
  require cells.all_distinct(cell => cell.hexagon)
  require neighbors.size == cells.size and shows_high.size == cells.size
  require every index, cell in cells { lists_neighbors(neighbors[index], cell.hexagon, cells) }
  require is_at(area, positions, cells)

  claim if is_group(positions, shows_high, neighbors) { is_hexagon_group(area, cells, shows_high) }
  claim if is_core(positions, shows_high, neighbors) { is_hexagon_core(area, cells, shows_high) }

  prove every position, cell in cells { area.has(cell.hexagon) == positions.has(position) }
}

pub proof fn apart_on_map(
  first_area: [Hexagon],
  second_area: [Hexagon],
  first: [Size],
  second: [Size],
  cells: [Cell],
  neighbors: [List<Size>],
) {
  require cells.all_distinct(cell => cell.hexagon) and neighbors.size == cells.size
  require every index, cell in cells { lists_neighbors(neighbors[index], cell.hexagon, cells) }
  require is_at(first_area, first, cells) and is_at(second_area, second, cells)
  require are_apart(first, second, neighbors)

  claim never_meet(first_area, second_area)
}
