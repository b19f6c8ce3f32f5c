// The lemma behind the claims in warnings.stet.
part of warnings

// If the levels that pass a test come first, their count says whether the one at `at` is among
// them.
proof fn count_reaches(levels: [Level], at: Int, passes: fn(Level) -> Bool) {
  require 0 <= at < levels.size
  require every each in 1..levels.size {
    if passes(levels[each]) { passes(levels[each - 1]) }
  }

  claim (levels.count(passes) > at) == passes(levels[at])

  if levels.size > 1 {
    count_reaches(levels[..levels.size - 1], min(at, levels.size - 2), passes)
    count_reaches(levels[..levels.size - 1], levels.size - 2, passes)
  }
}
