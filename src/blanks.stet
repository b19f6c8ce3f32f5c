// Fills in a nutrient's level in the cells where it wasn't measured.
import ./grid { Grid, Place }
import ./soil { Level }

data Sample { place: Place, level: Level }
data Blank { place: Place, cell: Size }

// Returns each cell's level: the measured one, or else a weighted mean of the nearest samples.
pub fn filled(grid: Grid, measured: [Level?]) -> List<F64> {
  require measured.size == grid.area and measured.any(level => level is not none)

  var samples = List<Sample>(), blanks = List<Blank>()
  for cell, entry in measured {
    place = grid.place(cell)
    match entry {
      some(level) => samples.push(Sample { place, level })
      none => blanks.push(Blank { place, cell })
    }
  }

  var levels = measured.map(entry => F64(entry else 0.0))
  fill(edit levels, blanks, samples)
  levels
}

// Halving this few costs more time than it saves. The levels don't depend on it.
const few_blanks = 8

// Blanks that are close together have much the same nearest samples. So this halves the blanks
// again and again, and each time drops the samples that four others beat for all of them.
fn fill(edit levels: List<F64>, blanks: [Blank], samples: [Sample]) {
  if blanks.size <= few_blanks {
    for blank in blanks {
      levels[blank.cell] = weighted_mean(nearest(samples, blank.place), blank.place)
    }

    return
  }

  block = Block.around(blanks)
  near = nearest(samples, block.middle())

  // `near` has four samples or more, or else all of them. None beats itself, so then none is
  // dropped.
  kept = samples.filter(sample => not near.all(rival => block.prefers(rival.place, sample.place)))
  fill(edit levels, blanks.filter(blank => block.has_in_first_half(blank.place)), kept)
  fill(edit levels, blanks.filter(blank => not block.has_in_first_half(blank.place)), kept)
}

// A rectangle of places, from its top left one to its bottom right one.
data Block { first: Place, last: Place }

fn Block.around(blanks: [Blank]) -> Block {
  var first = blanks[0].place, last = blanks[0].place
  for blank in blanks {
    Place { row, column } = blank.place
    first = Place { row: min(first.row, row), column: min(first.column, column) }
    last = Place { row: max(last.row, row), column: max(last.column, column) }
  }

  Block { first, last }
}

// The block is cut across its longer side.
fn Block.has_in_first_half(self, place: Place) -> Bool {
  if @last.row - @first.row > @last.column - @first.column {
    2 * place.row <= @first.row + @last.row
  } else {
    2 * place.column <= @first.column + @last.column
  }
}

fn Block.middle(self) -> Place {
  Place { row: (@first.row + @last.row) / 2, column: (@first.column + @last.column) / 2 }
}

// Every place in the block is nearer to `rival` than to `other`. It's enough to try the corner that
// favors `other` most.
fn Block.prefers(self, rival: Place, other: Place) -> Bool {
  corner = Place {
    row: if other.row > rival.row { @last.row } else { @first.row },
    column: if other.column > rival.column { @last.column } else { @first.column },
  }

  squared_distance(rival, corner) < squared_distance(other, corner)
}

fn squared_distance(a: Place, b: Place) -> Int {
  (rows, columns) = (a.row - b.row, a.column - b.column)
  rows * rows + columns * columns
}

// Returns the four nearest samples and any others as near as the fourth, or all if there are fewer.
fn nearest(samples: [Sample], place: Place) -> List<Sample> {
  var shortest = [Int.max_value(); 4]
  for sample in samples {
    distance = squared_distance(sample.place, place)
    shortest = [
      min(shortest[0], distance),
      min(shortest[1], max(shortest[0], distance)),
      min(shortest[2], max(shortest[1], distance)),
      min(shortest[3], max(shortest[2], distance)),
    ]
  }

  samples.filter(sample => squared_distance(sample.place, place) <= shortest[3])
}

// Weights each sample by 1 / distance squared.
fn weighted_mean(samples: [Sample], place: Place) -> F64 {
  var total = 0.0, weights = 0.0, low: F64 = samples[0].level, high: F64 = samples[0].level
  for sample in samples {
    weight = 1.0 / F64(squared_distance(sample.place, place))
    total += weight * sample.level
    weights += weight
    low = min(low, sample.level)
    high = max(high, sample.level)
  }

  // Rounding can put the mean of equal levels just beside them. The classes would then stretch that
  // difference until it counted as much as a real one.
  (total / weights).clamp(low, high)
}
