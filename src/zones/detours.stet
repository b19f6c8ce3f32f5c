// Searches a zone for a way around one of its cells, to see whether a move would split it.
part of zones

// The other cells of a cell's zone.
pub spec fn Zoning.rest_of_zone(self, cell: Size) -> [Size] {
  zone = @zone_of.get(cell) else return []
  @cells_of[zone].filter(other => other != cell)
}

// Says whether a cell's zone would still be in one piece without it.
//
// It would if the cell's neighbors in the zone can reach each other some other way. They're usually
// a few steps apart, so the search stops once it has found them, and seldom covers a large zone.
pub fn Zoning.can_spare(self, cell: Size) -> Bool {
  require cell < @grid.area
  claim result == is_connected(@grid, @rest_of_zone(cell))

  zone = @zone_of[cell]
  beside = @grid.neighbors(cell).filter(other => @zone_of[other] == zone)
  proof detour_keeps_zone_whole(self, cell, [])
  start = beside.first() else return true
  var reached: List<Size> = [start], is_reached = Set.of([start]), visited = 0
  while not beside.all(other => is_reached.has(other)) {
    invariant visited <= reached.size and is_reached.has(start)
    invariant every each: Size { is_reached.has(each) == reached.has(each) }

    // What has been reached is in one piece, so it's a detour once it has all of the neighbors.
    invariant @is_joined_without(cell, reached)
    invariant every at in 0..visited { @has_spread(cell, reached[at], reached) }

    if visited == reached.size {
      proof search_found_a_gap(self, cell, reached, start)
      return false
    }

    here = reached[visited]
    neighbors = @grid.neighbors(here)
    for seen, neighbor in neighbors {
      invariant visited < reached.size and reached[visited] == here and is_reached.has(start)
      invariant every each: Size { is_reached.has(each) == reached.has(each) }
      invariant @is_joined_without(cell, reached)
      invariant every at in 0..visited { @has_spread(cell, reached[at], reached) }
      invariant every other in neighbors[..seen] {
        if other != cell and @zone_of[other] == zone { is_reached.has(other) }
      }

      if neighbor != cell and @zone_of[neighbor] == zone and not is_reached.has(neighbor) {
        proof joined_is_connected(@grid, reached, [neighbor], here, neighbor)
        is_reached.add(neighbor)
        reached.push(neighbor)
      }
    }

    visited += 1
  }

  proof detour_keeps_zone_whole(self, cell, reached)
  true
}
