import random
import ./pictures { picture_of, plan_of, speckle_with_holes }
import ./zoning_model { model_zones }

// Returns the refusal's message.
fn refusal_of(rows: [Str], min_area: Int) -> Text {
  _ = plan_of(rows, min_area) catch e { return "{e}" }
  panic("it wasn't refused")
}

test "each undersized piece is refused by its area and its first cell, in reading order" {
  // The first piece ends up as zone 4, which is after the second piece's zone 2.
  expected = """
    the field is in several pieces, and each needs at least 4 cells:
      the piece at column 2, row 1 has 3 cells
      the piece at column 4, row 1 has 1 cell
    """

  expect refusal_of([".1.5.11", "99...11"], 4) == expected
}

test "pieces that touch at a corner are refused, even if the whole field is under the minimum" {
  expect refusal_of(["1.", ".1"], each(2, 25))
    .ends_with("column 1, row 1 has 1 cell\n  the piece at column 2, row 2 has 1 cell")
}

type Side = Int where 1 <= it <= 8
type MinArea = Int where 1 <= it <= 6

test "just the pieces that the model finds too small are refused" (
  seed: u64,
  width: Side,
  height: Side,
  min_area: MinArea,
) {
  var rng = random.new(seed)
  squares = speckle_with_holes(edit rng, width * height, 3)
  inside = List.filled_by(squares.size, at => at).filter(at => squares[at] is not none)

  // In a field of one class, the first zones are its pieces.
  piece_of = model_zones(width, squares.map(square => square.map(_ => Size(0))), 1).zone_of
  pieces = Set.of(piece_of).keys().map(piece => {
    first = inside[piece_of.find(piece) else panic("it has a cell")]
    Piece {
      first: Place { row: first / width, column: first % width },
      area: piece_of.count(each => each == piece),
    }
  })

  small = pieces.filter(piece => pieces.size > 1 and piece.area < min_area)
  _ = plan_of(picture_of(width, squares).map(row => row[..]), min_area) catch e {
    expect e == SmallPieces { pieces: small, min_area } and not small.is_empty()
    return
  }

  expect small.is_empty()
}
