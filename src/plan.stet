// Takes a field from its cells' nutrients to its finished zones, or refuses a piece that's too
// small.
import ./fertility { ClassCount }
import ./grid { Grid, Place }
import ./merging { Merge }
import ./moving { Move, Moved }
import ./soil { Mix }
import ./zones { Zoning }

pub type Plan {
  pub readonly mixes: List<Mix>,
  pub readonly class_of: List<Size>,
  pub readonly min_area: Int,
  pub readonly zoning: Zoning,
  pub readonly merges: List<Merge>,
  pub readonly moves: List<Moved>,
}
  // A plan never has a zone that's too small to spread, unless the field itself is.
  claim every cells in @zoning.cells_of {
    cells.is_empty() or cells.size >= min(@min_area, @zoning.grid.area)
  }

  // Its zones began as the classes' patches, and all that has happened to them since is in the
  // logs: first the merges, and then the moves.
  claim any merged: Zoning {
    is_merged_by(merged, @merges, @class_of, @min_area) and moving.leads_to(@moves, merged, @zoning)
  }

spec fn is_merged_by(merged: Zoning, merges: [Merge], class_of: [Size], min_area: Int) -> Bool {
  any first: Zoning {
    first.is_patches_of(class_of)
      and zones.is_in_reading_order(first.zone_of)
      and merging.leads_to(merges, first, merged, min_area)
      and merging.keeps_large_zones(merged, first, min_area)
  }
}

// A part of the field that shares no edge with the rest, and its first place in reading order.
pub data Piece { first: Place, area: Size }

// The field is in several pieces, and these are under the minimum area. They're in reading order.
pub data SmallPieces { pieces: List<Piece>, min_area: Int }

pub SmallPieces is Shown {
  fn text(self) -> Text {
    var text = "the field is in several pieces, and each needs at least {@min_area} cells:"
    for piece in @pieces {
      text += "\n  the piece at {piece.first} has {piece.area.with_noun("cell", "cells")}"
    }

    text
  }
}

pub fn delineate(grid: Grid, take mixes: List<Mix>, classes: ClassCount, min_area: Int) -> Plan {
  require mixes.size == grid.area
  claim if succeeds {
    identical(result.zoning.grid, grid) and result.min_area == min_area
  }

  claim if succeeds {
    identical(result.mixes, old mixes) and result.moves.is_empty()
  }

  claim if succeeds { result.class_of == fertility.classify(old mixes, classes) }

  // A field is only refused for a piece that really is too small, so a rectangle never is.
  claim if fails {
    any cells: List<Size> { is_small_piece(grid, cells, min_area) }
  }

  claim if grid.is_rectangle() { succeeds }

  class_of = fertility.classify(mixes, classes)
  var zoning = Zoning.of_classes(grid, class_of)
  merges = merging.merge_undersized(edit zoning, min_area)
  prove every zone, cells in zoning.cells_of {
    if grid.is_rectangle() { cells.is_empty() or cells.size >= min(min_area, grid.area) }
  } by {
    zones.piece_is_whole_rectangle(zoning, zone)
  }

  pieces = small_pieces(zoning, min_area)
  if not pieces.is_empty() { fail SmallPieces { pieces, min_area } }
  Plan { mixes, class_of, min_area, zoning, merges, moves: [] }
}

// Makes the moves in order, or fails at the first that's refused.
pub fn Plan.with_moves(take self, moves: [Move]) -> Plan {
  // A cell that no move names stays in its zone.
  claim if succeeds { keeps_unnamed_cells(result.zoning, old @zoning, moves) }

  // No cell's own levels or class change, and nor does the log of merges.
  claim if succeeds {
    identical(result.mixes, old @mixes) and result.class_of == old @class_of
  }

  claim if succeeds {
    identical(result.merges, old @merges) and result.min_area == old @min_area
  }

  // The table has the same zones as before.
  claim if succeeds {
    moving.keeps_zones(result.zoning, old @zoning, old @min_area)
  }

  // Every move is made and logged, in order.
  claim if succeeds { logs_each(result.moves, old @moves, moves) }

  // They're only refused for a move that isn't allowed at its turn.
  claim if moves.is_empty() { succeeds and identical(result, old self) }
  claim if fails { moving.make failed _ }
  claim before moving.make(_, _, min_area) { min_area == old @min_area }

  for at, move in moves {
    invariant at > 0 or identical(self, old self)
    invariant keeps_unnamed_cells(@zoning, old @zoning, moves[..at])
    invariant moving.keeps_zones(@zoning, old @zoning, @min_area)
    invariant logs_each(@moves, old @moves, moves[..at])
    invariant any merged: Zoning {
      is_merged_by(merged, @merges, @class_of, @min_area)
        and moving.leads_to(@moves, merged, @zoning)
    }

    @moves.push(moving.make(edit @zoning, move, @min_area))
  }

  self
}

spec fn keeps_unnamed_cells(after: Zoning, before: Zoning, moves: [Move]) -> Bool {
  identical(after.grid, before.grid) and every cell, zone in before.zone_of {
    after.zone_of.get(cell) == zone or any move in moves { move.names(before.grid.place(cell)) }
  }
}

// `after` is `before` with one more entry for each move.
spec fn logs_each(after: [Moved], before: [Moved], moves: [Move]) -> Bool {
  after.size == before.size + moves.size
    and before.is_prefix_of(after)
    and every at, move in moves { after[before.size + at].carries_out(move) }
}

// These cells are one whole piece of the field, which is under the minimum and isn't the only one.
pub spec fn is_small_piece(grid: Grid, cells: [Size], min_area: Int) -> Bool {
  0 < cells.size < min(min_area, grid.area)
    and (every cell in cells { cell < grid.area and cells.count_of(cell) == 1 })
    and zones.is_connected(grid, cells)
    and zones.stands_alone(grid, cells)
}

// The piece has the area of these cells, and the place of the first.
spec fn Piece.describes(self, grid: Grid, cells: [Size]) -> Bool {
  @area == cells.size
    and cells.min() is some(first)
    and first < grid.area
    and @first == grid.place(first)
}

// A zone that merging has left undersized has no neighbor, so it's a whole piece of the field.
fn small_pieces(zoning: Zoning, min_area: Int) -> List<Piece> {
  proved require every cells in zoning.cells_of {
    cells.is_empty() or cells.size >= min_area or zones.stands_alone(zoning.grid, cells)
  }

  claim every piece in result {
    any cells in zoning.cells_of {
      is_small_piece(zoning.grid, cells, min_area) and piece.describes(zoning.grid, cells)
    }
  }

  claim every cells in zoning.cells_of {
    if 0 < cells.size < min(min_area, zoning.grid.area) {
      any piece in result { piece.describes(zoning.grid, cells) }
    }
  }

  var pieces = List<Piece>()
  for cells in zoning.cells_of {
    invariant every piece in pieces {
      any each in zoning.cells_of {
        is_small_piece(zoning.grid, each, min_area) and piece.describes(zoning.grid, each)
      }
    }

    if cells.size < min(min_area, zoning.grid.area) and cells.min() is some(first) {
      pieces.push(Piece { first: zoning.grid.place(first), area: cells.size })
    }
  }

  pieces.sorted_by(piece => piece.first)
}

// `main_class` is the class that most of the zone's cells have, or the poorest of those that tie.
pub data Summary { zone: Size, area: Size, main_class: Size, mean: Mix }

// The summary has a zone's own area, class and means.
pub spec fn Summary.describes(self, plan: Plan) -> Bool {
  cells = plan.zoning.cells_of.get(@zone) else return false
  @area == cells.size
    and @area > 0
    and is_commonest(@main_class, plan.class_of, cells)
    and identical(@mean, soil.mean(plan.mixes, cells))
}

pub spec fn is_commonest(class: Size, class_of: [Size], cells: [Size]) -> Bool {
  most = cells.count(cell => class_of.get(cell) == class)
  every other: Size {
    count = cells.count(cell => class_of.get(cell) == other)
    count < most or (count == most and class <= other)
  }
}

// Describes the zones that are left, in order.
pub fn Plan.summaries(self) -> List<Summary> {
  claim result.sum(summary => summary.area) == @zoning.grid.area
  claim every summary in result { summary.describes(self) }
  claim every at in 1..result.size { result[at - 1].zone < result[at].zone }
  claim every zone, cells in @zoning.cells_of {
    cells.is_empty() or any summary in result { summary.zone == zone }
  }

  var summaries = List<Summary>()
  for zone, cells in @zoning.cells_of {
    invariant summaries.sum(summary => summary.area)
      == @zoning.cells_of[..zone].sum(each => each.size)
    invariant every summary in summaries { summary.zone < zone and summary.describes(self) }

    if cells.is_empty() { continue }
    summaries.push(Summary {
      zone,
      area: cells.size,
      main_class: commonest_class(@class_of, cells),
      mean: soil.mean(@mixes, cells),
    })
  }

  summaries
}

fn commonest_class(class_of: [Size], cells: [Size]) -> Size {
  claim is_commonest(result, class_of, cells)

  var counts = Map<Size, Int>()
  for at, cell in cells {
    invariant every _, count in counts { count > 0 }
    invariant every class: Size {
      (counts.get(class) else 0) == cells[..at].count(each => class_of.get(each) == class)
    }

    counts.increment(class_of[cell])
  }

  counts.keys().min_by(class => (-counts[class], class)) else panic("the zone has cells")
}
