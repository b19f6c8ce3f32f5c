// A division of a field into zones. Only this module can make or change one.
part proofs/zones

import ./grid { Grid }

// Zones are indexed from 0 here, and shown to the user from 1.
pub type Zoning {
  pub readonly grid: Grid,
  pub readonly zone_of: List<Size>,         // Each cell's zone.
  pub readonly cells_of: List<List<Size>>,  // Each zone's cells.
}
  // Every cell belongs to exactly one zone, and that zone lists it once.
  claim @zone_of.size == @grid.area
  claim every zone in @zone_of { zone < @cells_of.size }
  claim every zone, cells in @cells_of { lists_zone(cells, @zone_of, zone) }

  // The zones' areas add up to the field's.
  claim @cells_of.sum(cells => cells.size) == @grid.area

  // Every zone is in one piece.
  claim every cells in @cells_of { is_connected(@grid, cells) }

// `cells` has each cell of the zone once, and nothing else.
pub spec fn lists_zone(cells: [Size], zone_of: [Size], zone: Size) -> Bool {
  every cell: Size {
    cells.count_of(cell) == Int(cell < zone_of.size and zone_of[cell] == zone)
  }
}

// Cells are connected if, however they're split into two parts, the parts share an edge.
pub spec fn is_connected(grid: Grid, cells: [Size]) -> Bool {
  every part: SpecSet<Size> {
    if splits(part, cells) { touches_rest(grid, part, cells) }
  }
}

pub spec fn splits(part: SpecSet<Size>, cells: [Size]) -> Bool {
  (any cell in cells { part.has(cell) }) and (any cell in cells { not part.has(cell) })
}

pub spec fn touches_rest(grid: Grid, part: SpecSet<Size>, cells: [Size]) -> Bool {
  any a in cells {
    any b in cells { part.has(a) and not part.has(b) and grid.share_edge(a, b) }
  }
}

// No cell of the field shares an edge with these, except each other. If they're connected, they're
// one whole piece of the field.
pub spec fn stands_alone(grid: Grid, cells: [Size]) -> Bool {
  every cell in cells {
    every other: Size {
      if grid.share_edge(cell, other) { cells.has(other) }
    }
  }
}

// Each zone is one whole patch of a class. Zones are connected, so it's enough that a zone has
// cells, that they're all of one class, and that it takes in every cell of that class beside it.
pub spec fn Zoning.is_patches_of(self, class_of: [Size]) -> Bool {
  class_of.size == @zone_of.size
    and (every cells in @cells_of { is_one_class(cells, class_of) })
    and every cell in 0..@zone_of.size { joins_its_class(@grid, class_of, @zone_of, cell) }
}

pub spec fn is_one_class(cells: [Size], class_of: [Size]) -> Bool {
  not cells.is_empty() and every cell in cells { class_of.get(cell) == class_of.get(cells[0]) }
}

// Each neighbor that has the cell's class is in the cell's zone.
pub spec fn joins_its_class(grid: Grid, class_of: [Size], zone_of: [Size], cell: Size) -> Bool {
  every other: Size {
    if grid.share_edge(cell, other) and class_of.get(other) == class_of.get(cell) {
      zone_of.get(other) == zone_of.get(cell)
    }
  }
}

// Read cell by cell, a zone never appears until all of the lower-numbered ones have.
pub spec fn is_in_reading_order(zone_of: [Size]) -> Bool {
  every cell, zone in zone_of {
    every lower in 0..zone { zone_of[..cell].has(lower) }
  }
}

// The largest Size marks a cell that has no zone yet, since no list of zones can be that long.
const unassigned: Size = 1 << 56

// Makes a zone of each patch of cells that have the same class and are joined by edges. The zones
// are in the reading order of their first cells.
pub fn Zoning.of_classes(grid: Grid, class_of: [Size]) -> Zoning {
  require class_of.size == grid.area
  claim terminates
  claim never panics
  claim identical(result.grid, grid)
  claim result.is_patches_of(class_of)
  claim is_in_reading_order(result.zone_of)

  var zone_of = List.filled(grid.area, unassigned), cells_of = List<List<Size>>()
  for start in 0..grid.area {
    // Every earlier cell has a zone, so none is left without one at the end.
    invariant every cell in 0..start { zone_of[cell] != unassigned }
    invariant every zone in zone_of { zone == unassigned or zone < cells_of.size }
    invariant cells_of.sum(cells => cells.size) + zone_of.count_of(unassigned) == grid.area
    invariant every cells in cells_of { is_one_class(cells, class_of) }
    invariant has_whole_patches(grid, class_of, zone_of)
    invariant every zone in 0..cells_of.size {
      cells_of[zone][0] < start and zone_of[cells_of[zone][0]] == zone
    }

    invariant every cell, zone in zone_of {
      zone == unassigned or every lower in 0..zone { cells_of[lower][0] < cell }
    }

    if zone_of[start] == unassigned {
      cells_of.push(fill_patch(grid, class_of, edit zone_of, start, cells_of.size))
    }
  }

  Zoning { grid, zone_of, cells_of }
}

// Spreads a new zone from `start` over the unassigned cells of its class, and returns its cells.
fn fill_patch(
  grid: Grid,
  class_of: [Size],
  edit zone_of: List<Size>,
  start: Size,
  zone: Size,
) -> List<Size> {
  proved require class_of.size == grid.area and zone_of.size == grid.area
  proved require start < grid.area and zone_of[start] == unassigned and not zone_of.has(zone)
  proved require has_whole_patches(grid, class_of, zone_of)
  claim is_filled_from(zone_of, old zone_of, result, zone)
  claim zone_of[start] == zone
  claim is_connected(grid, result)
  claim is_one_class(result, class_of) and result[0] == start
  claim has_whole_patches(grid, class_of, zone_of)

  var cells: List<Size> = [start], visited = 0
  zone_of[start] = zone
  while visited < cells.size {
    decreases grid.area - visited
    invariant is_filled_from(zone_of, old zone_of, cells, zone)
    invariant zone_of[start] == zone and is_connected(grid, cells)
    invariant is_one_class(cells, class_of) and cells[0] == start

    // A visited cell has brought in its neighbors, so the patch is whole once all are visited.
    invariant every at in 0..visited { joins_its_class(grid, class_of, zone_of, cells[at]) }

    cell = cells[visited]
    neighbors = grid.neighbors(cell)
    for seen, neighbor in neighbors {
      invariant visited < cells.size and cells[visited] == cell
      invariant every at in 0..visited { joins_its_class(grid, class_of, zone_of, cells[at]) }
      invariant every other in neighbors[..seen] {
        if class_of[other] == class_of[start] { zone_of[other] == zone }
      }

      // An earlier zone can't have a neighbor of this class, or it would have taken this cell too.
      prove class_of[neighbor] != class_of[start] or (old zone_of)[neighbor] == unassigned by {
        prove cells.count_of(cell) > 0
        prove (old zone_of)[cell] == unassigned and class_of[cell] == class_of[start]
        prove neighbors.has(neighbor)
        prove grid.share_edge(neighbor, cell)
      }

      if zone_of[neighbor] == unassigned and class_of[neighbor] == class_of[start] {
        proof joined_is_connected(grid, cells, [neighbor], cell, neighbor)
        zone_of[neighbor] = zone
        cells.push(neighbor)
      }
    }

    visited += 1
  }

  cells
}

// No patch has been left partly assigned.
spec fn has_whole_patches(grid: Grid, class_of: [Size], zone_of: [Size]) -> Bool {
  every cell, zone in zone_of {
    zone == unassigned or joins_its_class(grid, class_of, zone_of, cell)
  }
}

// `after` is `before` with `cells`, which were all unassigned, given to a new zone.
spec fn is_filled_from(after: [Size], before: [Size], cells: [Size], zone: Size) -> Bool {
  after.size == before.size
    and lists_zone(cells, after, zone)
    and after.count_of(unassigned) + cells.size == before.count_of(unassigned)
    and every cell, was in before {
      after[cell] == was or (was == unassigned and after[cell] == zone)
    }
}

// A zone that has been merged away has an area of 0.
pub fn Zoning.area(self, zone: Size) -> Size {
  require zone < @cells_of.size

  @cells_of[zone].size
}

// The number of cell edges that two zones share.
pub spec fn Zoning.border_length(self, zone: Size, other: Size) -> Int {
  if zone == other or zone >= @cells_of.size or other >= @cells_of.size { return 0 }
  @cells_of[zone].sum(a => @cells_of[other].count(b => @grid.share_edge(a, b)))
}

// Returns each neighbor of a zone, with the length of the border between them.
pub fn Zoning.borders(self, zone: Size) -> Map<Size, Int> {
  require zone < @cells_of.size
  claim every other: Size { (result.get(other) else 0) == @border_length(zone, other) }
  claim every _, length in result { length > 0 }

  var lengths = Map<Size, Int>()
  for at, cell in @cells_of[zone] {
    invariant every _, length in lengths { 0 < length <= 4 * at }
    invariant not lengths.has(zone)
    invariant every other: Size {
      other == zone
        or (lengths.get(other) else 0) == @cells_of[zone][..at].sum(a => @edges_to(a, other))
    }

    neighbors = @grid.neighbors(cell)
    spec before = lengths
    for seen, neighbor in neighbors {
      invariant every _, length in lengths { 0 < length <= 4 * at + seen }
      invariant not lengths.has(zone)
      invariant every other: Size {
        other == zone
          or (lengths.get(other) else 0)
            == (before.get(other) else 0) + neighbors[..seen].count(b => @zone_of[b] == other)
      }

      if @zone_of[neighbor] != zone { lengths.get_or_insert(@zone_of[neighbor], 0) += 1 }
    }

    prove every other: Size {
      neighbors.count(b => @zone_of[b] == other) == @edges_to(cell, other)
    } by {
      neighbors_count_edges(self, cell, neighbors, other)
    }
  }

  lengths
}

// These are the zones of `before`, except that all of `zone`'s cells are now in `into`.
pub spec fn Zoning.is_merged_from(self, before: Zoning, zone: Size, into: Size) -> Bool {
  identical(@grid, before.grid)
    and @cells_of.size == before.cells_of.size
    and every cell, was in before.zone_of {
      @zone_of.get(cell) == if was == zone { into } else { was }
    }
}

// Gives all of a zone's cells to a neighbor.
pub fn Zoning.merge(edit self, zone: Size, into: Size) {
  proved require @border_length(zone, into) > 0
  claim @is_merged_from(old self, zone, into)
  claim @cells_of[zone].is_empty()
  claim @cells_of[into] == old @cells_of[into] + old @cells_of[zone]
  claim every other in 0..@cells_of.size {
    other == zone or other == into or @cells_of[other] == old @cells_of[other]
  }

  proof neighbors_join(self, zone, into)
  cells = replace(edit @cells_of[zone], [])
  for at, cell in cells {
    invariant @zone_of.size == old @zone_of.size
    invariant every each in 0..@zone_of.size {
      @zone_of[each] == if cells[..at].has(each) { into } else { (old @zone_of)[each] }
    }

    @zone_of[cell] = into
  }

  @cells_of[into].append(cells)
}

// The other cells of a cell's zone.
pub spec fn Zoning.rest_of_zone(self, cell: Size) -> [Size] {
  zone = @zone_of.get(cell) else return []
  @cells_of[zone].filter(other => other != cell)
}

// Says whether a cell's zone would still be in one piece without it.
//
// It would if the cell's neighbors in the zone can reach each other some other way. They're usually
// a few steps apart, so the search stops once it has found them, and seldom covers a large zone.
pub fn Zoning.can_spare(self, cell: Size) -> Bool {
  require cell < @grid.area
  claim result == is_connected(@grid, @rest_of_zone(cell))

  zone = @zone_of[cell]
  beside = @grid.neighbors(cell).filter(other => @zone_of[other] == zone)
  proof detour_keeps_zone_whole(self, cell, [])
  start = beside.first() else return true
  var reached: List<Size> = [start], is_reached = Set.of([start]), visited = 0
  while not beside.all(other => is_reached.has(other)) {
    invariant visited <= reached.size and is_reached.has(start)
    invariant every each: Size { is_reached.has(each) == reached.has(each) }

    // What has been reached is in one piece, so it's a detour once it has all of the neighbors.
    invariant @is_joined_without(cell, reached)
    invariant every at in 0..visited { @has_spread(cell, reached[at], reached) }

    if visited == reached.size {
      proof search_found_a_gap(self, cell, reached, start)
      return false
    }

    here = reached[visited]
    neighbors = @grid.neighbors(here)
    for seen, neighbor in neighbors {
      invariant visited < reached.size and reached[visited] == here and is_reached.has(start)
      invariant every each: Size { is_reached.has(each) == reached.has(each) }
      invariant @is_joined_without(cell, reached)
      invariant every at in 0..visited { @has_spread(cell, reached[at], reached) }
      invariant every other in neighbors[..seen] {
        if other != cell and @zone_of[other] == zone { is_reached.has(other) }
      }

      if neighbor != cell and @zone_of[neighbor] == zone and not is_reached.has(neighbor) {
        proof joined_is_connected(@grid, reached, [neighbor], here, neighbor)
        is_reached.add(neighbor)
        reached.push(neighbor)
      }
    }

    visited += 1
  }

  proof detour_keeps_zone_whole(self, cell, reached)
  true
}

// These are other cells of `cell`'s zone, and they're connected without it.
spec fn Zoning.is_joined_without(self, cell: Size, cells: [Size]) -> Bool {
  is_connected(@grid, cells) and every other in cells { @is_in_rest(cell, other) }
}

spec fn Zoning.is_in_rest(self, cell: Size, other: Size) -> Bool {
  other != cell and other < @zone_of.size and @zone_of.get(other) == @zone_of.get(cell)
}

// A search of the rest of `cell`'s zone has reached all that's beside `here`.
spec fn Zoning.has_spread(self, cell: Size, here: Size, reached: [Size]) -> Bool {
  every other: Size {
    if @grid.share_edge(here, other) and @is_in_rest(cell, other) { reached.has(other) }
  }
}

// A cell of `zone` shares an edge with `cell`.
pub spec fn Zoning.is_beside(self, cell: Size, zone: Size) -> Bool {
  any other: Size {
    @grid.share_edge(cell, other) and @zone_of.get(other) == zone
  }
}

// These are the zones of `before`, except that `cell` is now in `into`.
pub spec fn Zoning.is_moved_from(self, before: Zoning, cell: Size, into: Size) -> Bool {
  identical(@grid, before.grid)
    and @cells_of.size == before.cells_of.size
    and every each, was in before.zone_of {
      @zone_of.get(each) == if each == cell { into } else { was }
    }
}

// Gives one cell to another zone.
pub fn Zoning.move(edit self, cell: Size, into: Size) {
  proved require cell < @grid.area and @zone_of[cell] != into
  proved require @is_beside(cell, into) and is_connected(@grid, @rest_of_zone(cell))
  claim @is_moved_from(old self, cell, into)
  claim every zone, cells in @cells_of {
    cells.size == (old @cells_of)[zone].size + Int(zone == into) - Int(zone == (old @zone_of)[cell])
  }

  proof rest_lacks_one(self, cell)
  proof cell_joins_zone(self, cell, into)
  @cells_of[@zone_of[cell]].retain(other => other != cell)
  @cells_of[into].push(cell)
  @zone_of[cell] = into
}
