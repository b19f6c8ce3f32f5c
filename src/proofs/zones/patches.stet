// The terms that the invariants in zones/patches.stet use.
part of zones

// No patch has been left partly assigned.
spec fn has_whole_patches(grid: Grid, class_of: [Size], zone_of: [Size]) -> Bool {
  every cell, zone in zone_of {
    zone == unassigned or joins_its_class(grid, class_of, zone_of, cell)
  }
}

// `after` is `before` with `cells`, which were all unassigned, given to a new zone.
spec fn is_filled_from(after: [Size], before: [Size], cells: [Size], zone: Size) -> Bool {
  after.size == before.size
    and lists_zone(cells, after, zone)
    and after.count_of(unassigned) + cells.size == before.count_of(unassigned)
    and every cell, was in before {
      after[cell] == was or (was == unassigned and after[cell] == zone)
    }
}
