// A division of a field into zones, and the rules that every one keeps. Only this module can make
// or change one, and each of its parts in zones/ does one job.
part zones/patches, zones/borders, zones/changes, zones/detours
part proofs/zones/patches, proofs/zones/detours, proofs/zones

import ./grid { Grid }

// Zones are indexed from 0 here, and shown to the user from 1.
pub type Zoning {
  pub readonly grid: Grid,
  pub readonly zone_of: List<Size>,         // Each cell's zone.
  pub readonly cells_of: List<List<Size>>,  // Each zone's cells.
}
  // Every cell belongs to exactly one zone, and that zone lists it once.
  claim @zone_of.size == @grid.area
  claim every zone in @zone_of { zone < @cells_of.size }
  claim every zone, cells in @cells_of { lists_zone(cells, @zone_of, zone) }

  // The zones' areas add up to the field's.
  claim @cells_of.sum(cells => cells.size) == @grid.area

  // Every zone is in one piece.
  claim every cells in @cells_of { is_connected(@grid, cells) }

// `cells` has each cell of the zone once, and nothing else.
pub spec fn lists_zone(cells: [Size], zone_of: [Size], zone: Size) -> Bool {
  every cell: Size {
    cells.count_of(cell) == Int(cell < zone_of.size and zone_of[cell] == zone)
  }
}

// Cells are connected if, however they're split into two parts, the parts share an edge.
pub spec fn is_connected(grid: Grid, cells: [Size]) -> Bool {
  every part: SpecSet<Size> {
    if splits(part, cells) { touches_rest(grid, part, cells) }
  }
}

pub spec fn splits(part: SpecSet<Size>, cells: [Size]) -> Bool {
  (any cell in cells { part.has(cell) }) and (any cell in cells { not part.has(cell) })
}

pub spec fn touches_rest(grid: Grid, part: SpecSet<Size>, cells: [Size]) -> Bool {
  any a in cells {
    any b in cells { part.has(a) and not part.has(b) and grid.share_edge(a, b) }
  }
}

// No cell of the field shares an edge with these, except each other. If they're connected, they're
// one whole piece of the field.
pub spec fn stands_alone(grid: Grid, cells: [Size]) -> Bool {
  every cell in cells {
    every other: Size {
      if grid.share_edge(cell, other) { cells.has(other) }
    }
  }
}

// A zone that has been merged away has an area of 0.
pub fn Zoning.area(self, zone: Size) -> Size {
  require zone < @cells_of.size

  @cells_of[zone].size
}
