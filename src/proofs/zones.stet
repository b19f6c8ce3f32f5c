// The lemmas on how zones border and join each other, for the parts in zones/. The public ones
// also serve the proofs of moving.stet.
part of zones

// The number of edges that a cell shares with a zone.
spec fn Zoning.edges_to(self, cell: Size, zone: Size) -> Int {
  if zone < @cells_of.size { @cells_of[zone].count(b => @grid.share_edge(cell, b)) } else { 0 }
}

// Looking at a cell's neighbors finds all of the edges that it shares with a zone.
proof fn neighbors_count_edges(zoning: Zoning, cell: Size, neighbors: [Size], zone: Size) {
  require every other: Size {
    neighbors.count_of(other) == Int(zoning.grid.share_edge(cell, other))
  }

  require every other in neighbors { other < zoning.zone_of.size }
  claim neighbors.count(b => zoning.zone_of[b] == zone) == zoning.edges_to(cell, zone)

  if zone < zoning.cells_of.size {
    prove is_permutation(
      neighbors.filter(b => zoning.zone_of[b] == zone),
      zoning.cells_of[zone].filter(b => zoning.grid.share_edge(cell, b)),
    )
  }
}

// A zone is still in one piece after it has taken in a neighbor.
proof fn neighbors_join(zoning: Zoning, zone: Size, into: Size) {
  require zoning.border_length(zone, into) > 0
  claim is_connected(zoning.grid, zoning.cells_of[into] + zoning.cells_of[zone])

  (first, second) = (zoning.cells_of[into], zoning.cells_of[zone])
  if second.first_where(b => zoning.edges_to(b, into) > 0) is some(b) {
    if first.first_where(a => zoning.grid.share_edge(b, a)) is some(a) {
      joined_is_connected(zoning.grid, first, second, a, b)
    }
  }
}

// Two connected groups of cells that share an edge are connected as a whole.
proof fn joined_is_connected(grid: Grid, first: [Size], second: [Size], a: Size, b: Size) {
  require is_connected(grid, first), is_connected(grid, second)
  require first.has(a), second.has(b), grid.share_edge(a, b)
  claim is_connected(grid, first + second)
}

// The rest of a zone is all of its cells but one.
pub proof fn rest_lacks_one(zoning: Zoning, cell: Size) {
  require cell < zoning.grid.area
  claim every other: Size {
    zoning.rest_of_zone(cell).count_of(other) == Int(zoning.is_in_rest(cell, other))
  }

  claim every other: Size {
    zoning.rest_of_zone(cell).has(other) == zoning.is_in_rest(cell, other)
  }

  claim zoning.rest_of_zone(cell).size == zoning.cells_of[zoning.zone_of[cell]].size - 1
}

// A zone can take in a cell and stay in one piece just if they share an edge.
pub proof fn cell_joins_zone(zoning: Zoning, cell: Size, into: Size) {
  require cell < zoning.grid.area and zoning.zone_of[cell] != into
  require into < zoning.cells_of.size and not zoning.cells_of[into].is_empty()
  claim zoning.is_beside(cell, into) == is_connected(zoning.grid, zoning.cells_of[into] + [cell])

  cells = zoning.cells_of[into]
  if cells.first_where(other => zoning.grid.share_edge(other, cell)) is some(other) {
    joined_is_connected(zoning.grid, cells, [cell], other, cell)
  } else {
    prove not touches_rest(zoning.grid, SpecSet.of([cell]), cells + [cell])
  }
}
