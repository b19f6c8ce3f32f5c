// The lemma behind the claims in merging.stet.
part of merging

// A zone that has no neighbor is a whole piece of the field.
proof fn alone_is_whole_piece(zoning: Zoning, zone: Size) {
  require zone < zoning.cells_of.size
  claim if every other: Size { zoning.border_length(zone, other) == 0 } {
    zones.stands_alone(zoning.grid, zoning.cells_of[zone])
  }

  if every other: Size { zoning.border_length(zone, other) == 0 } {
    prove every a in zoning.cells_of[zone] {
      every b: Size {
        if zoning.grid.share_edge(a, b) { zoning.zone_of[b] == zone }
      }
    } by {
      prove zoning.border_length(zone, zoning.zone_of[b]) == 0
    }
  }
}
