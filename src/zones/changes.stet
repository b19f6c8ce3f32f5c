// The only two ways to change the zones: merging one into another, and moving a cell. When to do
// either is up to merging.stet and moving.stet.
part of zones

// These are the zones of `before`, except that all of `zone`'s cells are now in `into`.
pub spec fn Zoning.is_merged_from(self, before: Zoning, zone: Size, into: Size) -> Bool {
  identical(@grid, before.grid)
    and @cells_of.size == before.cells_of.size
    and every cell, was in before.zone_of {
      @zone_of.get(cell) == if was == zone { into } else { was }
    }
}

// These are the zones of `before`, except that `cell` is now in `into`.
pub spec fn Zoning.is_moved_from(self, before: Zoning, cell: Size, into: Size) -> Bool {
  identical(@grid, before.grid)
    and @cells_of.size == before.cells_of.size
    and every each, was in before.zone_of {
      @zone_of.get(each) == if each == cell { into } else { was }
    }
}

// A cell of `zone` shares an edge with `cell`.
pub spec fn Zoning.is_beside(self, cell: Size, zone: Size) -> Bool {
  any other: Size {
    @grid.share_edge(cell, other) and @zone_of.get(other) == zone
  }
}

// Gives all of a zone's cells to a neighbor.
pub fn Zoning.merge(edit self, zone: Size, into: Size) {
  proved require @border_length(zone, into) > 0
  claim @is_merged_from(old self, zone, into)
  claim @cells_of[zone].is_empty()
  claim @cells_of[into] == old @cells_of[into] + old @cells_of[zone]
  claim every other in 0..@cells_of.size {
    other == zone or other == into or @cells_of[other] == old @cells_of[other]
  }

  proof neighbors_join(self, zone, into)
  cells = replace(edit @cells_of[zone], [])
  for at, cell in cells {
    invariant every each in 0..@zone_of.size {
      @zone_of[each] == if cells[..at].has(each) { into } else { (old @zone_of)[each] }
    }

    @zone_of[cell] = into
  }

  @cells_of[into].append(cells)
}

// Gives one cell to another zone.
pub fn Zoning.move(edit self, cell: Size, into: Size) {
  proved require cell < @grid.area and @zone_of[cell] != into
  proved require @is_beside(cell, into) and is_connected(@grid, @rest_of_zone(cell))
  claim @is_moved_from(old self, cell, into)
  claim every zone, cells in @cells_of {
    cells.size == (old @cells_of)[zone].size + Int(zone == into) - Int(zone == (old @zone_of)[cell])
  }

  proof rest_lacks_one(self, cell)
  proof cell_joins_zone(self, cell, into)
  @cells_of[@zone_of[cell]].retain(other => other != cell)
  @cells_of[into].push(cell)
  @zone_of[cell] = into
}
