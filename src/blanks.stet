// Fills in a nutrient's level in the cells where it wasn't measured.
part proofs/blanks

import ./grid { Grid, Place }
import ./soil { Level }
import ./survey { max_side }

// A place that a survey can have. No distance between two of them can overflow.
pub type Spot = Place where it.row < max_side and it.column < max_side

pub data Sample { place: Spot, level: Level }
data Blank { place: Spot, cell: Size }

// The cells that were measured, in reading order.
pub spec fn samples_of(grid: Grid, entries: [Level?]) -> [Sample] {
  last = entries.last() else return []
  earlier = samples_of(grid, entries[..entries.size - 1])
  if last is some(level)
      and entries.size <= grid.area
      and Spot.of(grid.place(entries.size - 1)) is some(place) {
    earlier + [Sample { place, level }]
  } else {
    earlier
  }
}

// The square of the straight line from a sample to a place.
pub spec fn Sample.remoteness(self, place: Place) -> Int {
  (@place.row - place.row) * (@place.row - place.row)
    + (@place.column - place.column) * (@place.column - place.column)
}

pub spec fn nearer_count(samples: [Sample], place: Place, remoteness: Int) -> Int {
  samples.count(sample => sample.remoteness(place) < remoteness)
}

// A blank comes from each sample that fewer than four others are nearer than.
pub spec fn sources(samples: [Sample], place: Place) -> [Sample] {
  samples.filter(sample => nearer_count(samples, place, sample.remoteness(place)) < 4)
}

pub spec fn is_in_range(level: F64, samples: [Sample]) -> Bool {
  (any sample in samples { sample.level <= level })
    and (any sample in samples { level <= sample.level })
}

pub spec fn Sample.weight(self, place: Place) -> F64 {
  if Int.of(@remoteness(place)) is some(remoteness) { 1.0 / F64(remoteness) } else { 0.0 }
}

// The level is in the samples' range. It's their weighted mean, unless rounding took that out of
// it.
pub spec fn is_mean_of(level: F64, samples: [Sample], place: Place) -> Bool {
  mean = samples.sum(sample => sample.weight(place) * sample.level)
    / samples.sum(sample => sample.weight(place))
  is_in_range(level, samples) and (level == mean or not is_in_range(mean, samples))
}

// A measured level is never changed, and a blank is filled from just its nearest samples.
pub spec fn is_filled(levels: [F64], grid: Grid, entries: [Level?]) -> Bool {
  levels.size == grid.area and entries.size == grid.area and every cell, entry in entries {
    place = grid.place(cell)
    match entry {
      some(level) => levels[cell] == level
      none => is_mean_of(levels[cell], sources(samples_of(grid, entries), place), place)
    }
  }
}

// Returns each cell's level: the measured one, or else a weighted mean of the nearest samples.
// `entries` has each cell's measured level, or none for a blank.
pub fn filled(grid: Grid, entries: [Level?]) -> List<F64> {
  require entries.size == grid.area and entries.any(level => level is not none)
  require grid.width <= max_side and grid.height <= max_side
  claim is_filled(result, grid, entries)

  var samples = List<Sample>(), blanks = List<Blank>()
  for cell, entry in entries {
    invariant identical(samples, samples_of(grid, entries[..cell]))
    invariant samples.size > 0 or every each in entries[..cell] { each is none }
    invariant every sample in samples {
      grid.cell_at(sample.place.row, sample.place.column) is some(each)
        and each < cell
        and entries[each] is not none
    }

    invariant every blank in blanks {
      blank.cell < cell and entries[blank.cell] is none and blank.place == grid.place(blank.cell)
    }

    invariant every each in 0..cell {
      entries[each] is not none or blanks.has(Blank { place: grid.place(each), cell: each })
    }

    place = grid.place(cell)
    match entry {
      some(level) => samples.push(Sample { place, level })
      none => blanks.push(Blank { place, cell })
    }
  }

  var levels = entries.map(entry => F64(entry else 0.0))
  fill(edit levels, blanks, samples)
  levels
}

// Halving this few costs more time than it saves. The levels don't depend on it.
const few_blanks = 8

// Blanks that are close together have much the same nearest samples. So this halves the blanks
// again and again, and each time drops the samples that four others beat for all of them.
fn fill(edit levels: List<F64>, blanks: [Blank], samples: [Sample]) {
  proved require samples.size > 0
  proved require every blank in blanks {
    blank.cell < levels.size
      and (every sample in samples { sample.place != blank.place })
      and every other in blanks { other.cell != blank.cell or other.place == blank.place }
  }

  claim levels.size == old levels.size
  claim every blank in blanks {
    is_mean_of(levels[blank.cell], sources(samples, blank.place), blank.place)
  }

  claim every cell, was in old levels {
    identical(levels[cell], was) or any blank in blanks { blank.cell == cell }
  }

  if blanks.size <= few_blanks {
    for blank in blanks {
      levels[blank.cell] = weighted_mean(nearest(samples, blank.place), blank.place)
    }

    return
  }

  block = Block.around(blanks)
  kept = block.candidates(samples)
  fill(edit levels, blanks.filter(blank => block.has_in_first_half(blank.place)), kept)
  fill(edit levels, blanks.filter(blank => not block.has_in_first_half(blank.place)), kept)
}

// A rectangle of places, from its top left one to its bottom right one.
data Block { first: Spot, last: Spot }

spec fn Block.has(self, place: Place) -> Bool {
  @first.row <= place.row <= @last.row and @first.column <= place.column <= @last.column
}

fn Block.around(blanks: [Blank]) -> Block {
  claim every blank in blanks { result.has(blank.place) }

  var first = blanks[0].place, last = blanks[0].place
  for blank in blanks {
    Place { row, column } = blank.place
    first = Place { row: min(first.row, row), column: min(first.column, column) }
    last = Place { row: max(last.row, row), column: max(last.column, column) }
  }

  Block { first, last }
}

// The block is cut across its longer side.
fn Block.has_in_first_half(self, place: Place) -> Bool {
  if @last.row - @first.row > @last.column - @first.column {
    2 * place.row <= @first.row + @last.row
  } else {
    2 * place.column <= @first.column + @last.column
  }
}

// Leaves out samples that can't be among the nearest to any place in the block.
fn Block.candidates(self, samples: [Sample]) -> List<Sample> {
  claim every place: Spot {
    if @has(place) {
      identical(sources(result, place), sources(samples, place))
        and (result.size > 0 or samples.size == 0)
    }
  }

  claim every sample in result { samples.has(sample) }

  // `near` has four samples or more, or else all of them. None beats itself, so then none is
  // dropped.
  middle = @middle()
  near = nearest(samples, middle)
  kept = samples.filter(sample => not near.all(rival => @prefers(rival.place, sample.place)))

  proof filter_same(
    samples,
    sample => not near.all(rival => @prefers(rival.place, sample.place)),
    sample => not is_beaten(sample, sources(samples, middle), self),
  )
  prove every place: Spot {
    if @has(place) {
      identical(sources(kept, place), sources(samples, place))
        and (kept.size > 0 or samples.size == 0)
    }
  } by {
    if @has(place) { dropping_keeps_sources(samples, middle, self, place) }
  }

  kept
}

fn Block.middle(self) -> Spot {
  Place { row: (@first.row + @last.row) / 2, column: (@first.column + @last.column) / 2 }
}

// Every place in the block is nearer to `rival` than to `other`. It's enough to try the corner that
// favors `other` most.
fn Block.prefers(self, rival: Spot, other: Spot) -> Bool {
  claim result == @surely_prefers(rival, other)

  corner = Place {
    row: if other.row > rival.row { @last.row } else { @first.row },
    column: if other.column > rival.column { @last.column } else { @first.column },
  }

  squared_distance(rival, corner) < squared_distance(other, corner)
}

fn squared_distance(a: Spot, b: Spot) -> Int {
  (rows, columns) = (a.row - b.row, a.column - b.column)
  rows * rows + columns * columns
}

// Returns the four nearest samples and any others as near as the fourth, or all if there are fewer.
fn nearest(samples: [Sample], place: Spot) -> List<Sample> {
  claim identical(result, sources(samples, place))
  claim result.size >= min(samples.size, 4)

  var shortest = [Int.max_value(); 4]
  for at, sample in samples {
    // These are the four shortest distances so far, in order.
    invariant is_ranked(shortest[0], 1, samples[..at], place)
    invariant is_ranked(shortest[1], 2, samples[..at], place)
    invariant is_ranked(shortest[2], 3, samples[..at], place)

    // The fourth is the one that decides which samples are kept.
    invariant is_ranked(shortest[3], 4, samples[..at], place)

    distance = squared_distance(sample.place, place)
    shortest = [
      min(shortest[0], distance),
      min(shortest[1], max(shortest[0], distance)),
      min(shortest[2], max(shortest[1], distance)),
      min(shortest[3], max(shortest[2], distance)),
    ]
  }

  proof fourth_gives_sources(samples, place, shortest[3])
  samples.filter(sample => squared_distance(sample.place, place) <= shortest[3])
}

// Weights each sample by 1 / distance squared.
fn weighted_mean(samples: [Sample], place: Spot) -> F64 {
  proved require samples.size > 0 and every sample in samples { sample.place != place }
  claim is_mean_of(result, samples, place)

  var total = 0.0, weights = 0.0, low: F64 = samples[0].level, high: F64 = samples[0].level
  for at, sample in samples {
    invariant identical(total, samples[..at].sum(each => each.weight(place) * each.level))
    invariant identical(weights, samples[..at].sum(each => each.weight(place)))
    invariant total >= 0.0
    invariant 0.0 <= weights <= 2.0 * F64(at)
    invariant at == 0 or weights >= 1e-8
    invariant low <= high and every each in samples[..at] { low <= each.level <= high }
    invariant (any each in samples { each.level == low })
      and (any each in samples { each.level == high })

    prove sample.remoteness(place) >= 1
    weight = 1.0 / F64(squared_distance(sample.place, place))
    prove 1e-7 <= weight <= 1.0
    total += weight * sample.level
    weights += weight
    low = min(low, sample.level)
    high = max(high, sample.level)
  }

  // Rounding can put the mean of equal levels just beside them. The classes would then stretch that
  // difference until it counted as much as a real one.
  (total / weights).clamp(low, high)
}
