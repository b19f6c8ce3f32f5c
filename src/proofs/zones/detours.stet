// The terms and lemmas behind the search in zones/detours.stet.
part of zones

// These are other cells of `cell`'s zone, and they're connected without it.
spec fn Zoning.is_joined_without(self, cell: Size, cells: [Size]) -> Bool {
  is_connected(@grid, cells) and every other in cells { @is_in_rest(cell, other) }
}

spec fn Zoning.is_in_rest(self, cell: Size, other: Size) -> Bool {
  other != cell and other < @zone_of.size and @zone_of.get(other) == @zone_of.get(cell)
}

// A search of the rest of `cell`'s zone has reached all that's beside `here`.
spec fn Zoning.has_spread(self, cell: Size, here: Size, reached: [Size]) -> Bool {
  every other: Size {
    if @grid.share_edge(here, other) and @is_in_rest(cell, other) { reached.has(other) }
  }
}

spec fn Zoning.joins_neighbors(self, cell: Size, detour: [Size]) -> Bool {
  every other: Size {
    if @grid.share_edge(cell, other) and @is_in_rest(cell, other) { detour.has(other) }
  }
}

// A zone is in one piece without a cell, if a detour joins all of the cell's neighbors in it.
proof fn detour_keeps_zone_whole(zoning: Zoning, cell: Size, detour: [Size]) {
  require cell < zoning.grid.area and zoning.is_joined_without(cell, detour)
  claim if zoning.joins_neighbors(cell, detour) {
    is_connected(zoning.grid, zoning.rest_of_zone(cell))
  }

  if zoning.joins_neighbors(cell, detour) {
    rest = zoning.rest_of_zone(cell)
    prove every part: SpecSet<Size> {
      if splits(part, rest) { touches_rest(zoning.grid, part, rest) }
    } by {
      detour_bridges_split(zoning, cell, detour, part)
    }
  }
}

// Either the detour crosses the split, or it's all on one side. With the cell put on that side too,
// the whole zone has an edge across the split, and that edge can't be one of the cell's.
proof fn detour_bridges_split(zoning: Zoning, cell: Size, detour: [Size], part: SpecSet<Size>) {
  require cell < zoning.grid.area and zoning.is_joined_without(cell, detour)
  require zoning.joins_neighbors(cell, detour), splits(part, zoning.rest_of_zone(cell))
  claim touches_rest(zoning.grid, part, zoning.rest_of_zone(cell))

  rest_lacks_one(zoning, cell)
  cells = zoning.cells_of[zoning.zone_of[cell]]
  if splits(part, detour) {
    prove touches_rest(zoning.grid, part, detour)
  } else {
    is_inside = any other in detour { part.has(other) }
    side = SpecSet.of(cells.filter(each => if each == cell { is_inside } else { part.has(each) }))
    prove every each in cells {
      side.has(each) == if each == cell { is_inside } else { part.has(each) }
    }

    prove splits(side, cells)
    prove touches_rest(zoning.grid, side, cells)
  }
}

// A search that has run out of cells, and missed one, has split the rest of the zone.
proof fn search_found_a_gap(zoning: Zoning, cell: Size, reached: [Size], start: Size) {
  require cell < zoning.grid.area and zoning.is_in_rest(cell, start) and reached.has(start)
  require any other: Size { zoning.is_in_rest(cell, other) and not reached.has(other) }
  require every here: Size {
    if reached.has(here) { zoning.has_spread(cell, here, reached) }
  }

  claim not is_connected(zoning.grid, zoning.rest_of_zone(cell))

  rest_lacks_one(zoning, cell)
  prove not touches_rest(zoning.grid, SpecSet.of(reached), zoning.rest_of_zone(cell))
}
