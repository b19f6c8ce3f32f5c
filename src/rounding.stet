// Finds the numbers that are the same but for rounding.

// Two levels that are this close are the same.
//
// A blank comes from at most 131 samples: three nearer ones, and all that are as far away as the
// fourth. No circle around a cell of a 2000 x 2000 survey goes through more than 128 others. Each
// sample can add an error of 2^-53 to both sums of the weighted mean, so two equal blanks can end
// up 2 * 2 * 131 * 2^-53, or 6e-14, of their level apart.
//
// The second term is for levels so tiny that a float has fewer digits for them.
pub fn tolerance(level: F64) -> F64 { level * 1e-13 + 1e-300 }

// Sorts each group by `key`, and splits it wherever a key is above the one before it by more than
// `tolerance_at` allows for the higher key.
pub fn split_at_gaps(
  groups: [List<Size>],
  key: fn(Size) -> F64,
  tolerance_at: fn(F64) -> F64,
) -> List<List<Size>> {
  var runs = List<List<Size>>()
  for group in groups {
    sorted = group.map(item => (key(item), item)).sorted_by(entry => entry.0)
    for at, (value, item) in sorted {
      if at == 0 or value - sorted[at - 1].0 > tolerance_at(value) { runs.push([]) }
      runs[runs.size - 1].push(item)
    }
  }

  runs
}
