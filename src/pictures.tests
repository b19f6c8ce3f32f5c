import ./grid { Grid }
import ./zones { Zoning }

// Builds the zones of a picture in which each letter is a class.
pub fn zoning_of(rows: [Str]) -> Zoning {
  grid = Grid.of(rows[0].size, rows.size) else panic("too large")
  var class_of = List<Size>()
  for row in rows {
    for letter in row.bytes { class_of.push(letter) }
  }

  Zoning.of_classes(grid, class_of)
}
