// Merges undersized zones into their neighbors.
part proofs/merging

import ./zones { Zoning }

pub data Border { neighbor: Size, length: Int }

// What one merge did, and what it had to choose from. The areas are from just before it.
pub data Merge { zone: Size, area: Size, chosen: Border, chosen_area: Size, borders: List<Border> }

// No zone shares a longer border with `zone`, and none with a lower number shares one as long.
pub spec fn is_rightful_neighbor(zoning: Zoning, zone: Size, into: Size) -> Bool {
  longest = zoning.border_length(zone, into)
  longest > 0 and every other: Size {
    length = zoning.border_length(zone, other)
    length < longest or (length == longest and into <= other)
  }
}

// No zone that's left is smaller than `zone`, and none with a lower number is as small, except one
// that's a whole piece of the field and so can't be merged.
pub spec fn is_smallest(zoning: Zoning, zone: Size) -> Bool {
  zone < zoning.cells_of.size and every other, cells in zoning.cells_of {
    area = zoning.cells_of[zone].size
    cells.is_empty()
      or zones.stands_alone(zoning.grid, cells)
      or area < cells.size
      or (area == cells.size and zone <= other)
  }
}

// The merge has the true areas, and lists each of its zone's neighbors once, with the true border.
pub spec fn Merge.describes(self, zoning: Zoning) -> Bool {
  zoning.cells_of.get(@zone)?.size == @area
    and zoning.cells_of.get(@chosen.neighbor)?.size == @chosen_area
    and @borders.has(@chosen)
    and (every border in @borders {
      border.length == zoning.border_length(@zone, border.neighbor)
    })
    and every other: Size {
      @borders.count(border => border.neighbor == other)
        == Int(zoning.border_length(@zone, other) > 0)
    }
}

// The rules call for just this merge in `before`, and making it gives `after`.
pub spec fn Merge.is_step(self, before: Zoning, after: Zoning, min_area: Int) -> Bool {
  @describes(before)
    and @area < min_area
    and is_smallest(before, @zone)
    and is_rightful_neighbor(before, @zone, @chosen.neighbor)
    and after.is_merged_from(before, @zone, @chosen.neighbor)
}

// The log's merges, and nothing else, turn `first` into `last`.
pub spec fn leads_to(log: [Merge], first: Zoning, last: Zoning, min_area: Int) -> Bool {
  merge = log.last() else return identical(last, first)
  any before: Zoning {
    leads_to(log[..log.size - 1], first, before, min_area) and merge.is_step(before, last, min_area)
  }
}

pub spec fn keeps_large_zones(after: Zoning, before: Zoning, min_area: Int) -> Bool {
  after.cells_of.size == before.cells_of.size and every zone, cells in before.cells_of {
    cells.size < min_area or cells.is_prefix_of(after.cells_of[zone])
  }
}

// Returns none for a zone that has no neighbor.
fn plan_merge(zoning: Zoning, zone: Size) -> Merge? {
  require zone < zoning.cells_of.size
  claim match result {
    some(merge) => merge.zone == zone and is_rightful_neighbor(zoning, zone, merge.chosen.neighbor)
    none => every other: Size { zoning.border_length(zone, other) == 0 }
  }

  claim if result is some(merge) { merge.describes(zoning) }

  borders = zoning.borders(zone).map((neighbor, length) => Border { neighbor, length })
  chosen = try borders.min_by(border => (-border.length, border.neighbor))
  prove zoning.border_length(zone, chosen.neighbor) > 0
  Merge {
    zone,
    area: zoning.area(zone),
    chosen,
    chosen_area: zoning.area(chosen.neighbor),
    borders,
  }
}

// A zone that's waiting to be merged, with the area that it had when it joined the queue.
data Waiting { area: Size, zone: Size }

fn goes_first(a: Waiting, b: Waiting) -> Bool { (a.area, a.zone) < (b.area, b.zone) }

// Merges until no undersized zone has a neighbor, and returns the merges in order.
//
// The smallest zone goes first. So a cell that moves ends up in a zone at least twice as large,
// and no cell moves more than log2(area) times.
pub fn merge_undersized(edit zoning: Zoning, min_area: Int) -> List<Merge> {
  claim identical(zoning.grid, old zoning.grid)
  claim terminates
  claim never panics

  // Every zone that's left reaches the minimum area, or else is the whole of a smaller piece.
  claim every cells in zoning.cells_of {
    cells.is_empty() or cells.size >= min_area or zones.stands_alone(zoning.grid, cells)
  }

  // The log has every merge as it was made, and the zones change in no other way. Each merge takes
  // the smallest zone, only if it's undersized, and into the neighbor that the rule names.
  claim leads_to(result, old zoning, zoning, min_area)

  // A zone that was large enough to begin with never loses a cell.
  claim keeps_large_zones(zoning, old zoning, min_area)

  var queue = Heap<Waiting>(), log = List<Merge>()
  for zone, cells in zoning.cells_of {
    invariant is_heap(queue.items(), goes_first)
    invariant every each in 0..zone { is_settled_or_waiting(zoning, each, min_area, queue.items()) }

    if cells.size < min_area { queue.push(Waiting { area: cells.size, zone }, goes_first) }
  }

  while queue.pop(goes_first) is some(next) {
    decreases (zoning.cells_of.count(cells => not cells.is_empty()), queue.size)
    invariant is_heap(queue.items(), goes_first)
    invariant leads_to(log, old zoning, zoning, min_area)
    invariant every waiting in queue.items() {
      waiting.zone < zoning.cells_of.size and waiting.area < min_area
    }

    invariant every each in 0..zoning.cells_of.size {
      is_settled_or_waiting(zoning, each, min_area, queue.items())
    }

    // A zone that has grown since was queued again, if it was still undersized.
    if zoning.area(next.zone) != next.area { continue }
    proof alone_is_whole_piece(zoning, next.zone)
    merge = plan_merge(zoning, next.zone) else continue
    into = merge.chosen.neighbor
    prove is_smallest(zoning, next.zone)
    zoning.merge(next.zone, into)
    log.push(merge)
    area = zoning.area(into)
    if area < min_area { queue.push(Waiting { area, zone: into }, goes_first) }
  }

  log
}

spec fn is_settled_or_waiting(zoning: Zoning, zone: Size, min_area: Int, queue: [Waiting]) -> Bool {
  if zone >= zoning.cells_of.size { return true }
  area = zoning.cells_of[zone].size
  area == 0
    or area >= min_area
    or zones.stands_alone(zoning.grid, zoning.cells_of[zone])
    or queue.has(Waiting { area, zone })
}
