// The lemmas behind the claims in plan.stet.
part of plan

// A rectangle has only one piece.
proof fn piece_is_whole_rectangle(zoning: Zoning, zone: Size) {
  require zone < zoning.cells_of.size
  claim if zoning.grid.is_rectangle() and zones.stands_alone(zoning.grid, zoning.cells_of[zone]) {
    zoning.cells_of[zone].is_empty() or zoning.cells_of[zone].size == zoning.grid.area
  }

  if zoning.grid.is_rectangle() and zones.stands_alone(zoning.grid, zoning.cells_of[zone]) {
    prove every a in 0..zoning.grid.area {
      (zoning.zone_of[a] == zone) == zoning.cells_of[zone].has(a)
    } by {
      prove zoning.cells_of[zone].count_of(a) == Int(zoning.zone_of[a] == zone)
    }

    prove every cell in 0..zoning.grid.area {
      (zoning.zone_of[cell] == zone) == (zoning.zone_of[0] == zone)
    } by {
      reaches_first_cell(zoning, zone, cell)
    }

    if zoning.cells_of[zone].first() is some(own) {
      prove zoning.cells_of[zone].count_of(own) > 0
      prove every other, cells in zoning.cells_of { other == zone or cells.is_empty() } by {
        if cells.first() is some(cell) { prove cells.count_of(cell) > 0 }
      }

      sum_without(zoning.cells_of, zone, cells => cells.size)
      prove zoning.cells_of.without(zone).sum(cells => cells.size) == 0
    }
  }
}

// Walks from a cell to the field's first one, left along its row and then up.
proof fn reaches_first_cell(zoning: Zoning, zone: Size, cell: Size) {
  require cell < zoning.grid.area and zoning.grid.is_rectangle()
  require every a: Size {
    every b: Size {
      if zoning.grid.share_edge(a, b) { (zoning.zone_of[a] == zone) == (zoning.zone_of[b] == zone) }
    }
  }

  decreases cell
  claim (zoning.zone_of[cell] == zone) == (zoning.zone_of[0] == zone)

  if cell > 0 {
    earlier = if cell % zoning.grid.width > 0 { cell - 1 } else { cell - zoning.grid.width }
    prove zoning.grid.share_edge(cell, earlier)
    reaches_first_cell(zoning, zone, earlier)
  }
}
