import ./pictures { zoning_of }

test "separate patches of one class are separate zones, in reading order" {
  expect zoning_of(["aba", "aba", "ccc"]).zone_of == [0, 1, 2, 0, 1, 2, 3, 3, 3]
}

test "a corner doesn't join two cells, and nor does the end of a row" {
  expect zoning_of(["ab", "ba"]).zone_of == [0, 1, 2, 3]
}

test "a patch is followed around bends" {
  expect zoning_of(["aba", "aba", "aaa"]).zone_of == [0, 1, 0, 0, 1, 0, 0, 0, 0]
}

test "a border is measured in edges, even where one cell has several" {
  zoning = zoning_of(["aaab", "acab", "adde"])
  expect zoning.borders(2) == Map.of_pairs<Size, Int>([(0, 3), (3, 1)])
  expect zoning.borders(1) == Map.of_pairs<Size, Int>([(0, 2), (4, 1)])
}

test "a merge moves the cells, and the borders go with them" {
  var zoning = zoning_of(["abc", "ddd"])
  zoning.merge(0, 1)
  expect zoning.zone_of == [1, 1, 2, 3, 3, 3]
  expect zoning.area(0) == 0 and zoning.area(1) == 2
  expect zoning.borders(3) == Map.of_pairs<Size, Int>([(1, 2), (2, 1)])
}

test "a track splits a patch, and the field's edge is no border" {
  expect zoning_of(["a.a", "a.a"]).zone_of == [0, 1, 0, 1]
  expect zoning_of([".a.", "cb.", "..d"]).borders(2) == Map.of_pairs<Size, Int>([(0, 1), (1, 1)])
}
