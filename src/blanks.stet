// Fills in a nutrient's level in the cells where it wasn't measured.
import ./grid { Grid, Place }
import ./soil { Level }

data Sample { place: Place, level: Level }
data Blank { place: Place, cell: Size }

// Returns each cell's level: the measured one, or else a weighted mean of the nearest samples.
pub fn filled(grid: Grid, measured: [Level?]) -> List<F64> {
  require measured.size == grid.area and measured.any(level => level is not none)

  var samples = List<Sample>(), blanks = List<Blank>()
  for cell, entry in measured {
    place = grid.place(cell)
    match entry {
      some(level) => samples.push(Sample { place, level })
      none => blanks.push(Blank { place, cell })
    }
  }

  var levels = measured.map(entry => F64(entry else 0.0))
  fill(edit levels, blanks, samples)
  levels
}

// Blanks that are close together have much the same nearest samples. So this halves the blanks
// again and again, and each time drops the samples that are too far from all of them.
fn fill(edit levels: List<F64>, blanks: [Blank], samples: [Sample]) {
  if blanks.is_empty() { return }

  block = Block.around(blanks)
  near = within_reach(samples, block)
  if block.first == block.last {
    for blank in blanks { levels[blank.cell] = weighted_mean(near, blank.place) }
    return
  }

  fill(edit levels, blanks.filter(blank => block.has_in_first_half(blank.place)), near)
  fill(edit levels, blanks.filter(blank => not block.has_in_first_half(blank.place)), near)
}

// A rectangle of places, from its top left one to its bottom right one.
data Block { first: Place, last: Place }

fn Block.around(blanks: [Blank]) -> Block {
  var first = blanks[0].place, last = blanks[0].place
  for blank in blanks {
    Place { row, column } = blank.place
    first = Place { row: min(first.row, row), column: min(first.column, column) }
    last = Place { row: max(last.row, row), column: max(last.column, column) }
  }

  Block { first, last }
}

// The block is cut across its longer side.
fn Block.has_in_first_half(self, place: Place) -> Bool {
  if @last.row - @first.row > @last.column - @first.column {
    2 * place.row <= @first.row + @last.row
  } else {
    2 * place.column <= @first.column + @last.column
  }
}

// The squared distance from a place to the nearest part of the block.
fn Block.least_distance(self, place: Place) -> Int {
  rows = max(max(@first.row - place.row, place.row - @last.row), 0)
  columns = max(max(@first.column - place.column, place.column - @last.column), 0)
  rows * rows + columns * columns
}

// The squared distance from a place to the farthest part of the block.
fn Block.greatest_distance(self, place: Place) -> Int {
  rows = max(place.row - @first.row, @last.row - place.row)
  columns = max(place.column - @first.column, @last.column - place.column)
  rows * rows + columns * columns
}

// Leaves out the samples that are farther from every place in the block than four others are. For a
// block of one place, that leaves just its four nearest, and any others as near as the fourth.
fn within_reach(samples: [Sample], block: Block) -> List<Sample> {
  var shortest = [Int.max_value(); 4]
  for sample in samples {
    distance = block.greatest_distance(sample.place)
    shortest = [
      min(shortest[0], distance),
      min(shortest[1], max(shortest[0], distance)),
      min(shortest[2], max(shortest[1], distance)),
      min(shortest[3], max(shortest[2], distance)),
    ]
  }

  samples.filter(sample => block.least_distance(sample.place) <= shortest[3])
}

// Weights each sample by 1 / distance squared.
fn weighted_mean(samples: [Sample], place: Place) -> F64 {
  var total = 0.0, weights = 0.0, low: F64 = samples[0].level, high: F64 = samples[0].level
  for sample in samples {
    (rows, columns) = (sample.place.row - place.row, sample.place.column - place.column)
    weight = 1.0 / F64(rows * rows + columns * columns)
    total += weight * sample.level
    weights += weight
    low = min(low, sample.level)
    high = max(high, sample.level)
  }

  // Rounding can put the mean of equal levels just beside them. The classes would then stretch that
  // difference until it counted as much as a real one.
  (total / weights).clamp(low, high)
}
