// A slow, plain version of the zoning rules. It's written from the spec, and calls none of the
// code.

pub data ModelMerge { zone: Int, area: Int, into: Int, into_area: Int, borders: List<(Int, Int)> }
pub data Model { zone_of: List<Int>, log: List<ModelMerge> }

// Every pair of cells that share an edge, in both directions.
fn edges(width: Int, height: Int) -> List<(Int, Int)> {
  var pairs = List<(Int, Int)>()
  for row in 0..height {
    for column in 0..width {
      cell = row * width + column
      if column + 1 < width { pairs.extend([(cell, cell + 1), (cell + 1, cell)]) }
      if row + 1 < height { pairs.extend([(cell, cell + width), (cell + width, cell)]) }
    }
  }

  pairs
}

// Passes the lowest cell number across edges within a class, until each patch agrees on it.
fn first_zones(pairs: [(Int, Int)], class_of: [Size]) -> List<Int> {
  var first_cell = List.filled_by(class_of.size, cell => cell)
  loop {
    (a, b) = pairs.first_where(
      ((x, y)) => class_of[x] == class_of[y] and first_cell[x] < first_cell[y]
    ) else break
    first_cell[b] = first_cell[a]
  }

  var firsts = first_cell.sorted()
  firsts.dedup()
  first_cell.map(cell => firsts.find(cell) else panic("every first cell is listed"))
}

pub fn model_zones(width: Int, class_of: [Size], min_area: Int) -> Model {
  pairs = edges(width, class_of.size / width)
  var zone_of = first_zones(pairs, class_of), log = List<ModelMerge>()
  while zone_of.any(each => each != zone_of[0]) {
    zone = zone_of.min_by(z => (zone_of.count(each => each == z), z)) else break
    area = zone_of.count(each => each == zone)
    if area >= min_area { break }

    across = pairs
      .filter(((a, b)) => zone_of[a] == zone and zone_of[b] != zone)
      .map(((_, b)) => zone_of[b])
    var borders = List<(Int, Int)>(), into = -1, longest = 0
    for other in 0..zone_of.size {
      length = across.count(each => each == other)
      if length > 0 { borders.push((other, length)) }
      if length > longest {
        into = other
        longest = length
      }
    }

    log.push(ModelMerge {
      zone,
      area,
      into,
      into_area: zone_of.count(each => each == into),
      borders,
    })

    zone_of = zone_of.map(each => if each == zone { into } else { each })
  }

  Model { zone_of, log }
}
