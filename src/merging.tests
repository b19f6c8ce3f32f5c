import ./pictures { zoning_of }

// Returns each merge as the zone that went and the zone that took it.
fn merges_of(rows: [Str], min_area: Size) -> List<(Size, Size)> {
  var zoning = zoning_of(rows)
  merge_undersized(edit zoning, min_area).map(merge => (merge.zone, merge.chosen.neighbor))
}

test "the longest border beats a lower number and a larger area" {
  expect merges_of(["aaaaa", "aacaa", "abbba", "abdba"], 2).has((3, 2))
  expect merges_of(["aaaaa", "aaaaa", "abcba", "abbba"], 2) == [(2, 1)]
}

test "a tie goes to the lowest number, whatever the areas" {
  expect merges_of(["aabccc"], 2) == [(1, 0)]
  expect merges_of(["aaabcc"], 2) == [(1, 0)]
}

test "the smallest zone goes first, and may lift its neighbor to the minimum" {
  expect merges_of(["aabccc"], 3) == [(1, 0)]
}

test "a zone that has grown is merged again while it's undersized" {
  expect merges_of(["abcccc"], 3) == [(0, 1), (1, 2)]
}

test "a zone of exactly the minimum area stays" { expect merges_of(["aabb"], 2).is_empty() }

test "a field that's smaller than the minimum ends as one zone" {
  var zoning = zoning_of(["ab", "cd"])
  expect merge_undersized(edit zoning, 5).size == 3
  expect zoning.zone_of == [1, 1, 1, 1]
  expect merges_of(["a"], 5).is_empty()
}
