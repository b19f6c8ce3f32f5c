import ./pictures { plan_of }

test "a whole report" {
  expected = """
    Field: 5 x 3, 15 cells
    Fertility classes: 5 (class 1 is the poorest)
    Minimum zone area: 3 cells
    Zones: 5 before merging, 2 after

    Zone map
    A A A|B B
    A A A|B B
    A A A|B B

    Zones (area in cells, mean nutrients in mg/kg)
    Map  Zone  Area  Class  Nitrogen  Phosphorus  Potassium
    A       2     9      1      1.78        3.56      17.78
    B       3     6      5      8.67       17.33      86.67

    Merges
    1. Zone 1 (1 cell, under 3) into zone 2 (now 8 cells): only neighbor, 2 edges
    2. Zone 4 (1 cell, under 3) into zone 3 (now 6 cells): longest border, 3 edges (next is zone 2 with 1)
    3. Zone 5 (1 cell, under 3) into zone 2 (now 9 cells): only neighbor, 2 edges

    """

  expect render(plan_of(["51199", "11179", "41199"], 3)) == expected
}

test "a tie names the zones that lost it, and no shorter border" {
  expect merge_log(plan_of(["11599"], 2)).ends_with(
    "into zone 1 (now 3 cells): longest border, 1 edge (tied with zone 3; lowest number wins)\n"
  )

  expect merge_log(plan_of(["111", "253", "243", "444"], 2))
    .ends_with("(tied with zones 2, 4, 5; lowest number wins)\n")

  expect merge_log(plan_of(["1111", "2553", "2443", "2443"], 3)).ends_with(
    "into zone 1 (now 6 cells): longest border, 2 edges (tied with zone 5; lowest number wins)\n"
  )
}

test "a field that's smaller than the minimum says so" {
  expect render(plan_of(["19"], 3))
    .contains("3 cells (the whole field is smaller, so it's one zone)\n")
  expect render(plan_of(["19"], 2)).contains("Minimum zone area: 2 cells\n")
}

test "a log with no merges" { expect merge_log(plan_of(["19"], 1)) == "None.\n" }

test "labels get longer when the letters run out, and never repeat" {
  (count, length) = each((1, 1), (52, 1), (53, 2), (2704, 2), (2705, 3))
  labels = map_labels(count)
  expect Set.of(labels).size == count and labels.all(label => label.size == length)
}
