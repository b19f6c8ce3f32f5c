// Measures the borders between zones.
part of zones

// The number of cell edges that two zones share.
pub spec fn Zoning.border_length(self, zone: Size, other: Size) -> Int {
  if zone == other or zone >= @cells_of.size or other >= @cells_of.size { return 0 }
  @cells_of[zone].sum(a => @cells_of[other].count(b => @grid.share_edge(a, b)))
}

// Returns each neighbor of a zone, with the length of the border between them.
pub fn Zoning.borders(self, zone: Size) -> Map<Size, Int> {
  require zone < @cells_of.size
  claim every other: Size { (result.get(other) else 0) == @border_length(zone, other) }
  claim every _, length in result { length > 0 }

  var lengths = Map<Size, Int>()
  for at, cell in @cells_of[zone] {
    invariant every _, length in lengths { 0 < length <= 4 * at }
    invariant not lengths.has(zone)
    invariant every other: Size {
      other == zone
        or (lengths.get(other) else 0) == @cells_of[zone][..at].sum(a => @edges_to(a, other))
    }

    neighbors = @grid.neighbors(cell)
    spec before = lengths
    for seen, neighbor in neighbors {
      invariant every _, length in lengths { 0 < length <= 4 * at + seen }
      invariant not lengths.has(zone)
      invariant every other: Size {
        other == zone
          or (lengths.get(other) else 0)
            == (before.get(other) else 0) + neighbors[..seen].count(b => @zone_of[b] == other)
      }

      if @zone_of[neighbor] != zone { lengths.get_or_insert(@zone_of[neighbor], 0) += 1 }
    }

    prove every other: Size {
      neighbors.count(b => @zone_of[b] == other) == @edges_to(cell, other)
    } by {
      neighbors_count_edges(self, cell, neighbors, other)
    }
  }

  lengths
}
