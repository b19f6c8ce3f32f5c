import ./pictures { zoning_of }

test "separate patches of one class are separate zones, in reading order" {
  expect zoning_of(["aba", "aba", "ccc"]).zone_of == [0, 1, 2, 0, 1, 2, 3, 3, 3]
}

test "a corner doesn't join two cells, and nor does the end of a row" {
  expect zoning_of(["ab", "ba"]).zone_of == [0, 1, 2, 3]
}

test "a patch is followed around bends" {
  expect zoning_of(["aba", "aba", "aaa"]).zone_of == [0, 1, 0, 0, 1, 0, 0, 0, 0]
}

test "a border is measured in edges, even where one cell has several" {
  zoning = zoning_of(["aaab", "acab", "adde"])
  expect zoning.borders(2) == Map.of_pairs<Size, Int>([(0, 3), (3, 1)])
  expect zoning.borders(1) == Map.of_pairs<Size, Int>([(0, 2), (4, 1)])
}

test "a merge moves the cells, and the borders go with them" {
  var zoning = zoning_of(["abc", "ddd"])
  zoning.merge(0, 1)
  expect zoning.zone_of == [1, 1, 2, 3, 3, 3]
  expect zoning.area(0) == 0 and zoning.area(1) == 2
  expect zoning.borders(3) == Map.of_pairs<Size, Int>([(1, 2), (2, 1)])
}

test "a track splits a patch, and the field's edge is no border" {
  expect zoning_of(["a.a", "a.a"]).zone_of == [0, 1, 0, 1]
  expect zoning_of([".a.", "cb.", "..d"]).borders(2) == Map.of_pairs<Size, Int>([(0, 1), (1, 1)])
}

test "a zone can spare a cell if the rest still share edges, however far around" {
  expect zoning_of(["aaa"]).can_spare(each(0, 2))
  expect zoning_of(["aa", "aa"]).can_spare(each(0..4))
  expect zoning_of(["aaaaa", "a.bba", "aaaaa"]).can_spare(2)
  expect zoning_of(["ab"]).can_spare(0)
}

test "a zone can't spare a cell if the rest would only meet at a corner, or through another zone" {
  expect not zoning_of(["aaa"]).can_spare(1)
  expect not zoning_of(["aa", "ab"]).can_spare(0)
  expect not zoning_of(["aaa", "a.a", "aba"]).can_spare(1)

  // Two of the cell's three neighbors are still joined.
  expect not zoning_of(["aab", "aaa"]).can_spare(4)
}

test "a move changes one cell's zone, and the areas and borders with it" {
  var zoning = zoning_of(["aab", "aab"])
  zoning.move(1, 1)
  expect zoning.zone_of == [0, 1, 1, 0, 0, 1]
  expect zoning.area(0) == 3 and zoning.area(1) == 3
  expect zoning.borders(0) == Map.of_pairs<Size, Int>([(1, 3)])
}
