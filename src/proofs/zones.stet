// The lemmas behind the claims in zones.stet.
part of zones

// A zone that has no neighbor is a whole piece of the field.
pub proof fn alone_is_whole_piece(zoning: Zoning, zone: Size) {
  require zone < zoning.cells_of.size
  claim if every other: Size { zoning.border_length(zone, other) == 0 } {
    stands_alone(zoning.grid, zoning.cells_of[zone])
  }

  if every other: Size { zoning.border_length(zone, other) == 0 } {
    prove every a in zoning.cells_of[zone] {
      every b: Size {
        if zoning.grid.share_edge(a, b) { zoning.zone_of[b] == zone }
      }
    } by {
      prove zoning.border_length(zone, zoning.zone_of[b]) == 0
      prove zoning.zone_of[b] == zone or zoning.edges_to(a, zoning.zone_of[b]) == 0
    }
  }
}

// A rectangle has only one piece.
pub proof fn piece_is_whole_rectangle(zoning: Zoning, zone: Size) {
  require zone < zoning.cells_of.size
  claim if zoning.grid.is_rectangle() and stands_alone(zoning.grid, zoning.cells_of[zone]) {
    zoning.cells_of[zone].is_empty() or zoning.cells_of[zone].size == zoning.grid.area
  }

  if zoning.grid.is_rectangle() and stands_alone(zoning.grid, zoning.cells_of[zone]) {
    prove every a in 0..zoning.grid.area {
      (zoning.zone_of[a] == zone) == zoning.cells_of[zone].has(a)
    } by {
      prove zoning.cells_of[zone].count_of(a) == Int(zoning.zone_of[a] == zone)
    }

    prove every cell in 0..zoning.grid.area {
      (zoning.zone_of[cell] == zone) == (zoning.zone_of[0] == zone)
    } by {
      reaches_first_cell(zoning, zone, cell)
    }

    if zoning.cells_of[zone].first() is some(own) {
      prove zoning.cells_of[zone].count_of(own) > 0
      prove every other, cells in zoning.cells_of { other == zone or cells.is_empty() } by {
        if cells.first() is some(cell) { prove cells.count_of(cell) > 0 }
      }

      sum_without(zoning.cells_of, zone, cells => cells.size)
      prove zoning.cells_of.without(zone).sum(cells => cells.size) == 0
    }
  }
}

// Walks from a cell to the field's first one, left along its row and then up.
proof fn reaches_first_cell(zoning: Zoning, zone: Size, cell: Size) {
  require cell < zoning.grid.area and zoning.grid.is_rectangle()
  require every a: Size {
    every b: Size {
      if zoning.grid.share_edge(a, b) { (zoning.zone_of[a] == zone) == (zoning.zone_of[b] == zone) }
    }
  }

  decreases cell
  claim (zoning.zone_of[cell] == zone) == (zoning.zone_of[0] == zone)

  if cell > 0 {
    earlier = if cell % zoning.grid.width > 0 { cell - 1 } else { cell - zoning.grid.width }
    prove zoning.grid.share_edge(cell, earlier)
    reaches_first_cell(zoning, zone, earlier)
  }
}

// The number of edges that a cell shares with a zone.
spec fn Zoning.edges_to(self, cell: Size, zone: Size) -> Int {
  if zone < @cells_of.size { @cells_of[zone].count(b => @grid.share_edge(cell, b)) } else { 0 }
}

// Looking at a cell's neighbors finds all of the edges that it shares with a zone.
proof fn neighbors_count_edges(zoning: Zoning, cell: Size, neighbors: [Size], zone: Size) {
  require every other: Size {
    neighbors.count_of(other) == Int(zoning.grid.share_edge(cell, other))
  }

  require every other in neighbors { other < zoning.zone_of.size }
  claim neighbors.count(b => zoning.zone_of[b] == zone) == zoning.edges_to(cell, zone)

  if zone < zoning.cells_of.size {
    prove is_permutation(
      neighbors.filter(b => zoning.zone_of[b] == zone),
      zoning.cells_of[zone].filter(b => zoning.grid.share_edge(cell, b)),
    )
  }
}

// A zone is still in one piece after it has taken in a neighbor.
proof fn neighbors_join(zoning: Zoning, zone: Size, into: Size) {
  require zoning.border_length(zone, into) > 0
  claim is_connected(zoning.grid, zoning.cells_of[into] + zoning.cells_of[zone])

  (first, second) = (zoning.cells_of[into], zoning.cells_of[zone])
  if second.first_where(b => zoning.edges_to(b, into) > 0) is some(b) {
    if first.first_where(a => zoning.grid.share_edge(b, a)) is some(a) {
      joined_is_connected(zoning.grid, first, second, a, b)
    }
  }
}

// Two connected groups of cells that share an edge are connected as a whole.
proof fn joined_is_connected(grid: Grid, first: [Size], second: [Size], a: Size, b: Size) {
  require is_connected(grid, first), is_connected(grid, second)
  require first.has(a), second.has(b), grid.share_edge(a, b)
  claim is_connected(grid, first + second)
}

// The rest of a zone is all of its cells but one.
pub proof fn rest_lacks_one(zoning: Zoning, cell: Size) {
  require cell < zoning.grid.area
  claim every other: Size {
    zoning.rest_of_zone(cell).count_of(other) == Int(zoning.is_in_rest(cell, other))
  }

  claim every other: Size {
    zoning.rest_of_zone(cell).has(other) == zoning.is_in_rest(cell, other)
  }

  claim zoning.rest_of_zone(cell).size == zoning.cells_of[zoning.zone_of[cell]].size - 1
}

// A zone can take in a cell and stay in one piece just if they share an edge.
pub proof fn cell_joins_zone(zoning: Zoning, cell: Size, into: Size) {
  require cell < zoning.grid.area and zoning.zone_of[cell] != into
  require into < zoning.cells_of.size and not zoning.cells_of[into].is_empty()
  claim zoning.is_beside(cell, into) == is_connected(zoning.grid, zoning.cells_of[into] + [cell])

  cells = zoning.cells_of[into]
  if cells.first_where(other => zoning.grid.share_edge(other, cell)) is some(other) {
    joined_is_connected(zoning.grid, cells, [cell], other, cell)
  } else {
    prove not touches_rest(zoning.grid, SpecSet.of([cell]), cells + [cell])
  }
}
