// Finds the numbers that are the same but for rounding.

// Two levels that are this close are the same. A blank can come from about 130 samples, so rounding
// can part two equal blanks by 6e-14 of their level. The second term is for levels so tiny that a
// float has fewer digits for them.
pub fn tolerance(level: F64) -> F64 { level * 1e-13 + 1e-300 }

// Sorts each group by `key`, and splits it into runs of items that tie. An item ties with the one
// before it if their keys differ by no more than the `slack` for its own.
pub fn split(
  groups: [List<Size>],
  key: fn(Size) -> F64,
  slack: fn(F64) -> F64,
) -> List<List<Size>> {
  var runs = List<List<Size>>()
  for group in groups {
    sorted = group.map(item => (key(item), item)).sorted_by(entry => entry.0)
    for at, (value, item) in sorted {
      if at == 0 or value - sorted[at - 1].0 > slack(value) { runs.push([]) }
      runs[runs.size - 1].push(item)
    }
  }

  runs
}
