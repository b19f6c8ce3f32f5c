// Finds the separate pieces of a field that are too small to be a zone.
import ./grid { Grid, Place }
import ./zones { Zoning }

// A part of the field that shares no edge with the rest, and its first place in reading order.
pub data Piece { first: Place, area: Size }

// The field is in several pieces, and these are under the minimum area. They're in reading order.
pub data SmallPieces { pieces: List<Piece>, min_area: Int }

pub SmallPieces is Shown {
  fn text(self) -> Text {
    var text = "the field is in several pieces, and each needs at least {@min_area} cells:"
    for piece in @pieces {
      text += "\n  the piece at {piece.first} has {piece.area.with_noun("cell", "cells")}"
    }

    text
  }
}

// These cells are one whole piece of the field, which is under the minimum and isn't the only one.
pub spec fn is_small_piece(grid: Grid, cells: [Size], min_area: Int) -> Bool {
  0 < cells.size < min(min_area, grid.area)
    and (every cell in cells { cell < grid.area and cells.count_of(cell) == 1 })
    and zones.is_connected(grid, cells)
    and zones.stands_alone(grid, cells)
}

// The piece has the area of these cells, and the place of the first.
pub spec fn Piece.describes(self, grid: Grid, cells: [Size]) -> Bool {
  @area == cells.size
    and cells.min() is some(first)
    and first < grid.area
    and @first == grid.place(first)
}

// A zone that merging has left undersized has no neighbor, so it's a whole piece of the field.
pub fn small_pieces(zoning: Zoning, min_area: Int) -> List<Piece> {
  proved require every cells in zoning.cells_of {
    cells.is_empty() or cells.size >= min_area or zones.stands_alone(zoning.grid, cells)
  }

  claim every piece in result {
    any cells in zoning.cells_of {
      is_small_piece(zoning.grid, cells, min_area) and piece.describes(zoning.grid, cells)
    }
  }

  claim every cells in zoning.cells_of {
    if 0 < cells.size < min(min_area, zoning.grid.area) {
      any piece in result { piece.describes(zoning.grid, cells) }
    }
  }

  var pieces = List<Piece>()
  for cells in zoning.cells_of {
    invariant every piece in pieces {
      any each in zoning.cells_of {
        is_small_piece(zoning.grid, each, min_area) and piece.describes(zoning.grid, each)
      }
    }

    if cells.size < min(min_area, zoning.grid.area) and cells.min() is some(first) {
      pieces.push(Piece { first: zoning.grid.place(first), area: cells.size })
    }
  }

  pieces.sorted_by(piece => piece.first)
}
