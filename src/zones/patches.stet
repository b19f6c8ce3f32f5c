// Makes the first zones: one for each patch of a class.
part of zones

// Each zone is one whole patch of a class. Zones are connected, so it's enough that a zone has
// cells, that they're all of one class, and that it takes in every cell of that class beside it.
pub spec fn Zoning.is_patches_of(self, class_of: [Size]) -> Bool {
  class_of.size == @zone_of.size
    and (every cells in @cells_of { is_one_class(cells, class_of) })
    and every cell in 0..@zone_of.size { joins_its_class(@grid, class_of, @zone_of, cell) }
}

pub spec fn is_one_class(cells: [Size], class_of: [Size]) -> Bool {
  not cells.is_empty() and every cell in cells { class_of.get(cell) == class_of.get(cells[0]) }
}

// Each neighbor that has the cell's class is in the cell's zone.
pub spec fn joins_its_class(grid: Grid, class_of: [Size], zone_of: [Size], cell: Size) -> Bool {
  every other: Size {
    if grid.share_edge(cell, other) and class_of.get(other) == class_of.get(cell) {
      zone_of.get(other) == zone_of.get(cell)
    }
  }
}

// Read cell by cell, a zone never appears until all of the lower-numbered ones have.
pub spec fn is_in_reading_order(zone_of: [Size]) -> Bool {
  every cell, zone in zone_of {
    every lower in 0..zone { zone_of[..cell].has(lower) }
  }
}

// The largest Size marks a cell that has no zone yet, since no list of zones can be that long.
const unassigned: Size = 1 << 56

// Makes a zone of each patch of cells that have the same class and are joined by edges. The zones
// are in the reading order of their first cells.
pub fn Zoning.of_classes(grid: Grid, class_of: [Size]) -> Zoning {
  require class_of.size == grid.area
  claim terminates
  claim never panics
  claim identical(result.grid, grid)
  claim result.is_patches_of(class_of)
  claim is_in_reading_order(result.zone_of)

  var zone_of = List.filled(grid.area, unassigned), cells_of = List<List<Size>>()
  for start in 0..grid.area {
    // Every earlier cell has a zone, so none is left without one at the end.
    invariant every cell in 0..start { zone_of[cell] != unassigned }
    invariant every zone in zone_of { zone == unassigned or zone < cells_of.size }
    invariant cells_of.sum(cells => cells.size) + zone_of.count_of(unassigned) == grid.area
    invariant every cells in cells_of { is_one_class(cells, class_of) }

    // Each patch is filled in one go, so no later zone can take a part of it.
    invariant has_whole_patches(grid, class_of, zone_of)
    invariant every zone in 0..cells_of.size {
      cells_of[zone][0] < start and zone_of[cells_of[zone][0]] == zone
    }

    invariant every cell, zone in zone_of {
      zone == unassigned or every lower in 0..zone { cells_of[lower][0] < cell }
    }

    if zone_of[start] == unassigned {
      cells_of.push(fill_patch(grid, class_of, edit zone_of, start, cells_of.size))
    }
  }

  Zoning { grid, zone_of, cells_of }
}

// Spreads a new zone from `start` over the unassigned cells of its class, and returns its cells.
fn fill_patch(
  grid: Grid,
  class_of: [Size],
  edit zone_of: List<Size>,
  start: Size,
  zone: Size,
) -> List<Size> {
  proved require class_of.size == grid.area and zone_of.size == grid.area
  proved require start < grid.area and zone_of[start] == unassigned and not zone_of.has(zone)
  proved require has_whole_patches(grid, class_of, zone_of)
  claim is_filled_from(zone_of, old zone_of, result, zone)
  claim zone_of[start] == zone
  claim is_connected(grid, result)
  claim is_one_class(result, class_of) and result[0] == start
  claim has_whole_patches(grid, class_of, zone_of)

  var cells: List<Size> = [start], visited = 0
  zone_of[start] = zone
  while visited < cells.size {
    decreases grid.area - visited
    invariant is_filled_from(zone_of, old zone_of, cells, zone)
    invariant zone_of[start] == zone and is_connected(grid, cells)
    invariant is_one_class(cells, class_of) and cells[0] == start

    // A visited cell has brought in its neighbors, so the patch is whole once all are visited.
    invariant every at in 0..visited { joins_its_class(grid, class_of, zone_of, cells[at]) }

    cell = cells[visited]
    neighbors = grid.neighbors(cell)
    for seen, neighbor in neighbors {
      invariant visited < cells.size and cells[visited] == cell
      invariant every at in 0..visited { joins_its_class(grid, class_of, zone_of, cells[at]) }
      invariant every other in neighbors[..seen] {
        if class_of[other] == class_of[start] { zone_of[other] == zone }
      }

      // An earlier zone can't have a neighbor of this class, or it would have taken this cell too.
      prove class_of[neighbor] != class_of[start] or (old zone_of)[neighbor] == unassigned by {
        prove cells.count_of(cell) > 0
        prove (old zone_of)[cell] == unassigned and class_of[cell] == class_of[start]
        prove grid.share_edge(neighbor, cell)
      }

      if zone_of[neighbor] == unassigned and class_of[neighbor] == class_of[start] {
        // The patch stays in one piece, since the new cell shares an edge with it.
        proof joined_is_connected(grid, cells, [neighbor], cell, neighbor)
        zone_of[neighbor] = zone
        cells.push(neighbor)
      }
    }

    visited += 1
  }

  cells
}
