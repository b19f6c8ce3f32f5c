import ./grid { Grid }
import ./plan { Plan, delineate }
import ./soil { Mix }
import ./zones { Zoning }

// Builds the zones of a picture in which each letter is a class.
pub fn zoning_of(rows: [Str]) -> Zoning {
  grid = Grid.of(rows[0].size, rows.size) else panic("too large")
  var class_of = List<Size>()
  for row in rows {
    for letter in row.bytes { class_of.push(letter) }
  }

  Zoning.of_classes(grid, class_of)
}

// Plans a picture in which a digit d is a cell with d of nitrogen, 2d of phosphorus and 10d of
// potassium. Each digit gets a class of its own.
pub fn plan_of(rows: [Str], min_area: Int) -> Plan {
  grid = Grid.of(rows[0].size, rows.size) else panic("too large")
  step = Mix { nitrogen: 1.0, phosphorus: 2.0, potassium: 10.0 }
  mixes = rows.join("").bytes.map(digit => step * F64(digit - '0'))
  delineate(grid, mixes, 10, min_area)
}
