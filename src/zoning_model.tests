// A slow, plain version of the zoning rules. It's written from the spec, and calls none of the
// code.

pub data ModelMerge { zone: Int, area: Int, into: Int, into_area: Int, borders: List<(Int, Int)> }
pub data Model { zone_of: List<Int>, log: List<ModelMerge> }

// Every pair of cells that share an edge, in both directions. The squares that have no class are
// outside the field, and the others are its cells.
fn edges(width: Int, squares: [Size?]) -> List<(Int, Int)> {
  inside =
    List.filled_by(squares.size, square => square).filter(square => squares[square] is not none)
  var pairs = List<(Int, Int)>()
  for cell, square in inside {
    if (square + 1) % width > 0 and inside.find(square + 1) is some(right) {
      pairs.extend([(cell, right), (right, cell)])
    }

    if inside.find(square + width) is some(below) { pairs.extend([(cell, below), (below, cell)]) }
  }

  pairs
}

// Passes the lowest cell number across edges within a class, until each patch agrees on it.
fn first_zones(pairs: [(Int, Int)], class_of: [Size]) -> List<Int> {
  var first_cell = List.filled_by(class_of.size, cell => cell)
  loop {
    (a, b) = pairs.first_where(
      ((x, y)) => class_of[x] == class_of[y] and first_cell[x] < first_cell[y]
    ) else break
    first_cell[b] = first_cell[a]
  }

  var firsts = first_cell.sorted()
  firsts.dedup()
  first_cell.map(cell => firsts.find(cell) else panic("every first cell is listed"))
}

pub fn model_zones(width: Int, squares: [Size?], min_area: Int) -> Model {
  pairs = edges(width, squares)
  var zone_of = first_zones(pairs, squares.filter_map(class => class)), log = List<ModelMerge>()
  loop {
    with_neighbor = pairs.filter(((a, b)) => zone_of[a] != zone_of[b]).map(((a, _)) => zone_of[a])
    zone =
      Set.of(with_neighbor).keys().min_by(z => (zone_of.count(each => each == z), z)) else break
    area = zone_of.count(each => each == zone)
    if area >= min_area { break }

    across = pairs
      .filter(((a, b)) => zone_of[a] == zone and zone_of[b] != zone)
      .map(((_, b)) => zone_of[b])
    var borders = List<(Int, Int)>(), into = -1, longest = 0
    for other in 0..zone_of.size {
      length = across.count(each => each == other)
      if length > 0 { borders.push((other, length)) }
      if length > longest {
        into = other
        longest = length
      }
    }

    log.push(ModelMerge {
      zone,
      area,
      into,
      into_area: zone_of.count(each => each == into),
      borders,
    })

    zone_of = zone_of.map(each => if each == zone { into } else { each })
  }

  Model { zone_of, log }
}

// The zones after one cell is put in `into`, or none if there's no such zone, or if a zone that has
// changed would be in pieces or under the minimum.
pub fn model_move(
  width: Int,
  squares: [Size?],
  zone_of: [Int],
  cell: Size,
  into: Int,
  min_area: Int,
) -> List<Int>? {
  if not zone_of.has(into) { return none }
  after = List.filled_by(zone_of.size, each => if each == cell { into } else { zone_of[each] })
  if after == zone_of { return after }

  patch_of = first_zones(edges(width, squares), after.map(zone => Size(zone)))
  if Set.of(patch_of).size != Set.of(after).size { return none }
  if [zone_of[cell], into].any(zone => after.count(each => each == zone) < min_area) { return none }
  after
}
