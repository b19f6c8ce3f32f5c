// Takes a field from its cells' nutrients to its finished zones: it classes the cells, merges the
// undersized zones and makes the user's moves. It refuses a piece that's too small, or a bad move.
part proofs/plan

import ./fertility { ClassCount }
import ./grid { Grid }
import ./merging { Merge }
import ./moving { Move, Moved }
import ./pieces { SmallPieces, is_small_piece, small_pieces }
import ./soil { Mix }
import ./zones { Zoning }

pub type Plan {
  pub readonly mixes: List<Mix>,
  pub readonly class_of: List<Size>,
  pub readonly min_area: Int,
  pub readonly zoning: Zoning,
  pub readonly merges: List<Merge>,
  pub readonly moves: List<Moved>,
}
  // A plan never has a zone that's too small to spread, unless the field itself is.
  claim every cells in @zoning.cells_of {
    cells.is_empty() or cells.size >= min(@min_area, @zoning.grid.area)
  }

  // Its zones began as the classes' patches, and all that has happened to them since is in the
  // logs: first the merges, and then the moves.
  claim any merged: Zoning {
    is_merged_by(merged, @merges, @class_of, @min_area) and moving.leads_to(@moves, merged, @zoning)
  }

spec fn is_merged_by(merged: Zoning, merges: [Merge], class_of: [Size], min_area: Int) -> Bool {
  any first: Zoning {
    first.is_patches_of(class_of)
      and zones.is_in_reading_order(first.zone_of)
      and merging.leads_to(merges, first, merged, min_area)
      and merging.keeps_large_zones(merged, first, min_area)
  }
}

pub fn delineate(grid: Grid, take mixes: List<Mix>, classes: ClassCount, min_area: Int) -> Plan {
  require mixes.size == grid.area
  claim if succeeds {
    identical(result.zoning.grid, grid) and result.min_area == min_area
  }

  claim if succeeds {
    identical(result.mixes, old mixes) and result.moves.is_empty()
  }

  claim if succeeds { result.class_of == fertility.classify(old mixes, classes) }

  // A field is only refused for a piece that really is too small, so a rectangle never is.
  claim if fails {
    any cells: List<Size> { is_small_piece(grid, cells, min_area) }
  }

  claim if grid.is_rectangle() { succeeds }

  class_of = fertility.classify(mixes, classes)
  var zoning = Zoning.of_classes(grid, class_of)
  merges = merging.merge_undersized(edit zoning, min_area)
  prove every zone, cells in zoning.cells_of {
    if grid.is_rectangle() { cells.is_empty() or cells.size >= min(min_area, grid.area) }
  } by {
    piece_is_whole_rectangle(zoning, zone)
  }

  pieces = small_pieces(zoning, min_area)
  if not pieces.is_empty() { fail SmallPieces { pieces, min_area } }
  Plan { mixes, class_of, min_area, zoning, merges, moves: [] }
}

// Makes the moves in order, or fails at the first that's refused.
pub fn Plan.with_moves(take self, moves: [Move]) -> Plan {
  // A cell that no move names stays in its zone.
  claim if succeeds {
    moving.keeps_unnamed_cells(result.zoning, old @zoning, moves)
  }

  // No cell's own levels or class change, and nor does the log of merges.
  claim if succeeds {
    identical(result.mixes, old @mixes) and result.class_of == old @class_of
  }

  claim if succeeds {
    identical(result.merges, old @merges) and result.min_area == old @min_area
  }

  // The table has the same zones as before.
  claim if succeeds {
    moving.keeps_zones(result.zoning, old @zoning, old @min_area)
  }

  // Every move is made and logged, in order.
  claim if succeeds { moving.logs_each(result.moves, old @moves, moves) }

  // They're only refused for a move that isn't allowed at its turn.
  claim if moves.is_empty() { succeeds and identical(result, old self) }
  claim if fails { moving.make failed _ }
  claim before moving.make(_, _, min_area) { min_area == old @min_area }

  for at, move in moves {
    // Each move so far has changed just the cell that it names.
    invariant moving.keeps_unnamed_cells(@zoning, old @zoning, moves[..at])
    invariant moving.keeps_zones(@zoning, old @zoning, @min_area)
    invariant moving.logs_each(@moves, old @moves, moves[..at])
    invariant any merged: Zoning {
      is_merged_by(merged, @merges, @class_of, @min_area)
        and moving.leads_to(@moves, merged, @zoning)
    }

    @moves.push(moving.make(edit @zoning, move, @min_area))
  }

  self
}
