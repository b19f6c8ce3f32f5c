import random
import ./merging
import ./pictures { move_of, picture_of, speckle_with_holes, zoning_of }
import ./zoning_model { model_move }

test "a move is a column, a row and a zone, each counted from 1" {
  expect Move.read("5,2:3") == Move { text: "5,2:3", column: 4, row: 1, zone: 2 }
  expect Move.read("+5,02:1") == Move { text: "+5,02:1", column: 4, row: 1, zone: 0 }
}

test "anything but three whole numbers is malformed" {
  expect Move.read(each("", "5", "5,2", "5:3", "5,2:", ",2:3", "5,:3", "5:2,3", "5,2,3")) is none
  expect Move.read(each("5,2:B", "5,2:3:1", "5,2,1:3", "5, 2:3", "5.0,2:3", "-,2:3", "-+5,2:3"))
    is none
}

// Returns the refusal's reason, once it has checked that the move is quoted and wasn't made.
fn reason_against(rows: [Str], text: Str, min_area: Int) -> Text {
  var zoning = zoning_of(rows)
  _ = make(edit zoning, move_of(text), min_area) catch e {
    expect zoning.cells_of == zoning_of(rows).cells_of
    return "{e}".strip_prefix("--move {text} is refused: ") else panic("{e}")
  }

  panic("it wasn't refused")
}

const unusable = ["0", "-1", "-9223372036854775808", "9223372036854775807", "99999999999999999999"]

test "a cell that isn't in the field is refused" {
  number = each(unusable)
  for text in ["2,1:1", "4,1:1", "04,1:1", "1,3:1", "{number},1:1", "1,{number}:1"] {
    expect reason_against(["a.b", "aab"], text, 1) == "that cell isn't in the field"
  }
}

test "a zone that isn't in the table is refused" {
  for zone in ["3", each(unusable)] {
    expect reason_against(["aab"], "2,1:{zone}", 1) == "that zone isn't in the table"
  }
}

test "a zone that the cell doesn't touch, or only at a corner, is refused" {
  expect reason_against(["aaa.", "aaab"], each("1,1:2", "3,1:2", "1,2:2"), 1)
    == "that cell shares no edge with zone 2, which has to be in one piece"
}

test "a zone may shrink to the minimum area, and no further" {
  var zoning = zoning_of(["aaabb"])
  expect make(edit zoning, move_of("3,1:2"), 2)
    == Moved { place: Place { row: 0, column: 2 }, from: 0, into: 1 }
  expect reason_against(["aabbb"], "2,1:2", 2)
    == "it would leave zone 1 under the minimum area of 2 cells"
  expect reason_against(["abb"], "1,1:2", 1)
    == "it would leave zone 1 under the minimum area of 1 cell"
}

test "a move that would split its cell's zone is refused" {
  expect reason_against(["aaa", "bbb"], "2,2:1", 1)
    == "it would split zone 2, which has to be in one piece"
}

test "a cell may stay in its zone, even one that couldn't spare it" {
  var zoning = zoning_of(["aaa"])
  expect make(edit zoning, move_of("2,1:1"), each(1, 3, 25))
    == Moved { place: Place { row: 0, column: 1 }, from: 0, into: 0 }
  expect zoning.cells_of == [[0, 1, 2]]
}

type Side = Int where 1 <= it <= 7
type MinArea = Int where 1 <= it <= 5

test "a run of moves is made or refused just as in the model" (
  seed: u64,
  width: Side,
  height: Side,
  min_area: MinArea,
  has_holes: Bool,
) {
  var rng = random.new(seed)
  squares = speckle_with_holes(edit rng, width * height, 2)
    .map(square => if has_holes { square } else { some(square else 0) })
  var zoning = zoning_of(picture_of(width, squares).map(row => row[..]))
  _ = merging.merge_undersized(edit zoning, min_area)

  for _ in 0..40 {
    cell = Size(rng.below(zoning.grid.area))
    place = zoning.grid.place(cell)

    // Most moves name a neighbor's zone, since few others could be made.
    into = if rng.below(4) > 0 and rng.choice(zoning.grid.neighbors(cell)) is some(other) {
      zoning.zone_of[other]
    } else {
      rng.below(zoning.cells_of.size + 1)
    }

    before = zoning.zone_of
    expected = model_move(width, squares, before, cell, into, min_area)
    move = move_of("{place.column + 1},{place.row + 1}:{into + 1}")
    moved = make(edit zoning, move, min_area) catch _ {
      expect expected is none and zoning.zone_of == before
      continue
    }

    expect expected == zoning.zone_of
    expect moved == Moved { place, from: before[cell], into }
  }
}
