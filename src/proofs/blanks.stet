// The lemmas behind the claims in blanks.stet.
part of blanks

// The nearest sample has a rank of 1. If there are too few, the remoteness is the largest Int.
spec fn is_ranked(remoteness: Int, rank: Int, samples: [Sample], place: Place) -> Bool {
  every limit: Int {
    (nearer_count(samples, place, limit) >= rank) == (remoteness < limit)
  }
}

// The sources are the samples that are no farther than the fourth.
proof fn fourth_gives_sources(samples: [Sample], place: Spot, fourth: Int) {
  require is_ranked(fourth, 4, samples, place), Int.min_value() <= fourth <= Int.max_value()
  claim identical(
    sources(samples, place),
    samples.filter(sample => sample.remoteness(place) <= fourth),
  )
  claim sources(samples, place).size >= min(samples.size, 4)

  prove every sample in samples {
    (nearer_count(samples, place, sample.remoteness(place)) < 4)
      == (sample.remoteness(place) <= fourth)
  }

  prove fourth == Int.max_value() or nearer_count(samples, place, fourth + 1) >= 4
}

spec fn Block.surely_prefers(self, rival: Place, other: Place) -> Bool {
  row = if other.row > rival.row { @last.row } else { @first.row }
  column = if other.column > rival.column { @last.column } else { @first.column }
  (rival.row - row) * (rival.row - row) + (rival.column - column) * (rival.column - column)
    < (other.row - row) * (other.row - row) + (other.column - column) * (other.column - column)
}

// What the corner prefers, the whole block does.
proof fn corner_speaks_for_block(block: Block, rival: Sample, other: Sample, place: Place) {
  require block.has(place)
  claim if block.surely_prefers(rival.place, other.place) {
    rival.remoteness(place) < other.remoteness(place)
  }
}

// The samples that `fill` keeps for a block give each of its places the same sources.
proof fn dropping_keeps_sources(samples: [Sample], middle: Place, block: Block, place: Place) {
  require block.has(place)
  require sources(samples, middle).size >= min(samples.size, 4)
  claim identical(
    sources(
      samples.filter(sample => not is_beaten(sample, sources(samples, middle), block)),
      place,
    ),
    sources(samples, place),
  )
  claim samples.size == 0
    or samples.filter(sample => not is_beaten(sample, sources(samples, middle), block)).size > 0

  near = sources(samples, middle)
  prove every sample in samples {
    if is_beaten(sample, near, block) {
      nearer_count(samples, place, sample.remoteness(place)) >= 4
    }
  } by {
    beaten_is_no_source(samples, middle, block, place, sample)
  }

  filter_keeps_sources(samples, place, sample => not is_beaten(sample, near, block))
  prove if near.first() is some(first) { samples.has(first) and not is_beaten(first, near, block) }
}

spec fn is_beaten(sample: Sample, rivals: [Sample], block: Block) -> Bool {
  every rival in rivals { block.surely_prefers(rival.place, sample.place) }
}

proof fn beaten_is_no_source(
  samples: [Sample],
  middle: Place,
  block: Block,
  place: Place,
  sample: Sample,
) {
  require block.has(place), samples.has(sample)
  require sources(samples, middle).size >= min(samples.size, 4)
  claim if is_beaten(sample, sources(samples, middle), block) {
    nearer_count(samples, place, sample.remoteness(place)) >= 4
  }

  near = sources(samples, middle)
  if is_beaten(sample, near, block) {
    prove every rival in near { rival.remoteness(place) < sample.remoteness(place) } by {
      corner_speaks_for_block(block, rival, sample, place)
    }

    prove every rival in samples {
      if nearer_count(samples, middle, rival.remoteness(middle)) < 4 {
        rival.remoteness(place) < sample.remoteness(place)
      }
    }

    prove near.size <= nearer_count(samples, place, sample.remoteness(place))
    prove nearer_count(samples, place, sample.remoteness(place)) < samples.size
  }
}

// Samples that aren't sources can be dropped without making any other one a source.
proof fn filter_keeps_sources(samples: [Sample], place: Place, keeps: fn(Sample) -> Bool) {
  require every sample in samples {
    keeps(sample) or nearer_count(samples, place, sample.remoteness(place)) >= 4
  }

  claim identical(sources(samples.filter(keeps), place), sources(samples, place))

  kept = samples.filter(keeps)
  prove every sample in samples {
    (nearer_count(kept, place, sample.remoteness(place)) < 4)
      == (nearer_count(samples, place, sample.remoteness(place)) < 4)
  } by {
    filter_keeps_four(samples, place, keeps, sample.remoteness(place))
  }

  filter_twice(samples, keeps, sample => nearer_count(kept, place, sample.remoteness(place)) < 4)
}

proof fn filter_twice(samples: [Sample], wide: fn(Sample) -> Bool, narrow: fn(Sample) -> Bool) {
  require every sample in samples { wide(sample) or not narrow(sample) }
  claim identical(samples.filter(wide).filter(narrow), samples.filter(narrow))

  if samples.size > 0 { filter_twice(samples[..samples.size - 1], wide, narrow) }
}

// Wherever four samples were within some remoteness, four still are.
proof fn filter_keeps_four(
  samples: [Sample],
  place: Place,
  keeps: fn(Sample) -> Bool,
  remoteness: Int,
) {
  require every sample in samples {
    keeps(sample) or nearer_count(samples, place, sample.remoteness(place)) >= 4
  }

  decreases max(remoteness, 0)
  claim (nearer_count(samples.filter(keeps), place, remoteness) < 4)
    == (nearer_count(samples, place, remoteness) < 4)

  if remoteness > 0 and nearer_count(samples, place, remoteness - 1) >= 4 {
    filter_keeps_four(samples, place, keeps, remoteness - 1)
  } else {
    prove every sample in samples { keeps(sample) or sample.remoteness(place) >= remoteness }
  }
}
