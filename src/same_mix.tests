test "alike cells join the first one's group, and a group that's left empty is dropped" {
  expect follow_first([[0, 3], [1, 4], [2]], [[4, 3]], 5) == [[0, 3, 4], [1], [2]]
  expect follow_first([[0, 3], [4], [1, 2]], [[4, 1]], 5) == [[0, 3], [1, 2, 4]]
}
