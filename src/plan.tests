import random
import ./pictures { move_of, picture_of, plan_of, speckle_with_holes }
import ./zoning_model { model_zones }

fn mix(nitrogen: F64) -> Mix {
  Mix { nitrogen, phosphorus: 2.0 * nitrogen, potassium: 10.0 * nitrogen }
}

test "a zone's area and means include the cells that it took in" {
  expect plan_of(["1119", "1519"], 2).summaries() == [
    Summary {
      zone: 0,
      area: 6,
      main_class: 0,
      mean: Mix { nitrogen: 10.0, phosphorus: 20.0, potassium: 100.0 } / 6,
    },
    Summary { zone: 1, area: 2, main_class: 2, mean: mix(9.0) },
  ]
}

test "the main class comes from the cells, and a tie goes to the poorer" {
  expect plan_of(["91"], 2).summaries()
    == [Summary { zone: 1, area: 2, main_class: 0, mean: mix(5.0) }]
  expect plan_of(["19"], 2).summaries()[0].main_class == 0
  expect plan_of(["919"], 3).summaries()[0].main_class == 1
}

test "neighboring zones of one class stay apart if both are large enough" {
  expect plan_of(["11911"], 2).summaries().map(summary => summary.area) == [3, 2]
}

test "pieces are classed together, and each may be exactly the minimum" {
  summaries = plan_of(["19.99", "11.19"], 4).summaries()
  expect summaries.map(summary => (summary.area, summary.main_class)) == [(4, 0), (4, 1)]
}

test "a field in one piece may be under the minimum" {
  expect plan_of([".19", "..1"], 25).summaries().map(summary => summary.area) == [3]
}

// Returns the refusal's message.
fn refusal_of(rows: [Str], min_area: Int) -> Text {
  _ = plan_of(rows, min_area) catch e { return "{e}" }
  panic("it wasn't refused")
}

test "each undersized piece is refused by its area and its first cell, in reading order" {
  // The first piece ends up as zone 4, which is after the second piece's zone 2.
  expected = """
    the field is in several pieces, and each needs at least 4 cells:
      the piece at column 2, row 1 has 3 cells
      the piece at column 4, row 1 has 1 cell
    """

  expect refusal_of([".1.5.11", "99...11"], 4) == expected
}

test "pieces that touch at a corner are refused, even if the whole field is under the minimum" {
  expect refusal_of(["1.", ".1"], each(2, 25))
    .ends_with("column 1, row 1 has 1 cell\n  the piece at column 2, row 2 has 1 cell")
}

type Side = Int where 1 <= it <= 8
type MinArea = Int where 1 <= it <= 6

test "just the pieces that the model finds too small are refused" (
  seed: u64,
  width: Side,
  height: Side,
  min_area: MinArea,
) {
  var rng = random.new(seed)
  squares = speckle_with_holes(edit rng, width * height, 3)
  inside = List.filled_by(squares.size, at => at).filter(at => squares[at] is not none)

  // In a field of one class, the first zones are its pieces.
  piece_of = model_zones(width, squares.map(square => square.map(_ => Size(0))), 1).zone_of
  pieces = Set.of(piece_of).keys().map(piece => {
    first = inside[piece_of.find(piece) else panic("it has a cell")]
    Piece {
      first: Place { row: first / width, column: first % width },
      area: piece_of.count(each => each == piece),
    }
  })

  small = pieces.filter(piece => pieces.size > 1 and piece.area < min_area)
  _ = plan_of(picture_of(width, squares).map(row => row[..]), min_area) catch e {
    expect e == SmallPieces { pieces: small, min_area } and not small.is_empty()
    return
  }

  expect small.is_empty()
}

test "a moved cell takes its own levels and class to its new zone's summary" {
  merged = plan_of(["1119"], 1)
  moved = merged.with_moves([move_of("3,1:2")])
  expect moved.mixes == merged.mixes and moved.class_of == merged.class_of
  expect moved.summaries() == [
    Summary { zone: 0, area: 2, main_class: 0, mean: mix(1.0) },
    Summary { zone: 1, area: 2, main_class: 0, mean: mix(5.0) },
  ]
}

test "each move is judged at its turn, whatever a later one would mend" {
  merged = plan_of(["1119"], 1)
  (near, far) = (move_of("3,1:2"), move_of("2,1:2"))
  expect merged.with_moves([near, far]).zoning.zone_of == [0, 1, 1, 1]
  expect merged.with_moves([far, near]) fails moving.BadMove { problem: :not_beside(1), .. }
}
