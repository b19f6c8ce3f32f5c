// Builds small fields for tests, mostly from pictures that have a mark for each square.
import random
import ./grid { Grid, Length, Place }
import ./moving { Move }
import ./plan { Plan, delineate }
import ./soil { Mix }
import ./zones { Zoning }

pub fn rectangle(width: Length, height: Length) -> Grid {
  Grid.of(width, height) else panic("too large")
}

// The shape of a picture in which a dot is outside the field.
pub fn grid_of(rows: [Str]) -> Grid {
  if rows.all(row => not row.has('.')) { return rectangle(rows[0].size, rows.size) }

  var places = List<Place>()
  for row, marks in rows {
    for column, mark in marks.bytes {
      if mark != '.' { places.push(Place { row, column }) }
    }
  }

  Grid.outlined(places)
}

// The mark of each of the field's cells.
fn marks_of(rows: [Str]) -> List<u8> { rows.join("").bytes.filter(mark => mark != '.') }

// Builds the zones of a picture in which each letter is a class.
pub fn zoning_of(rows: [Str]) -> Zoning {
  Zoning.of_classes(grid_of(rows), marks_of(rows).map(letter => Size(letter)))
}

// Plans a picture in which a digit d is a cell with d of nitrogen, 2d of phosphorus and 10d of
// potassium. Each digit gets a class of its own.
pub fn plan_of(rows: [Str], min_area: Int) -> Plan {
  step = Mix { nitrogen: 1.0, phosphorus: 2.0, potassium: 10.0 }
  delineate(grid_of(rows), marks_of(rows).map(digit => step * F64(digit - '0')), 10, min_area)
}

// Draws each square as its digit, or as a dot if it has none.
pub fn picture_of(width: Size, squares: [Size?]) -> List<Text> {
  squares.chunks(width)
    .map(row => row.map(square => square.map(digit => "{digit}") else ".").join(""))
}

// Returns `count` squares with random digits under `limit`. About a quarter have none, but never
// the last, so that the field keeps its width and height.
pub fn speckle_with_holes(edit rng: random.Rng, count: Size, limit: Size) -> List<Size?> {
  List.filled_by(count, square => {
    if square < count - 1 and rng.below(4) == 0 { none } else { some(Size(rng.below(limit))) }
  })
}

// Reads a move as it's written after `--move`.
pub fn move_of(text: Str) -> Move { Move.read(text) else panic("{text} is malformed") }
