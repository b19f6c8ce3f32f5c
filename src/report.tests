import random
import ./model { model_zones }
import ./pictures { plan_of }

test "a whole report" {
  expected = """
    Field: 5 x 3, 15 cells
    Fertility classes: 5 (class 1 is the poorest)
    Minimum zone area: 3 cells
    Zones: 5 before merging, 2 after

    Zone map
    A A A|B B
    A A A|B B
    A A A|B B

    Zones (area in cells, mean nutrients in mg/kg)
    Map  Zone  Area  Class  Nitrogen  Phosphorus  Potassium
    A       2     9      1      1.78        3.56      17.78
    B       3     6      5      8.67       17.33      86.67

    Merges
    1. Zone 1 (1 cell, under 3) into zone 2 (now 8 cells): only neighbor, 2 edges
    2. Zone 4 (1 cell, under 3) into zone 3 (now 6 cells): longest border, 3 edges (next is zone 2 with 1)
    3. Zone 5 (1 cell, under 3) into zone 2 (now 9 cells): only neighbor, 2 edges

    """

  expect render(plan_of(["51199", "11179", "41199"], 3)) == expected
}

test "a tie names the zones that lost it, and no shorter border" {
  expect merge_log(plan_of(["11599"], 2)).ends_with(
    "into zone 1 (now 3 cells): longest border, 1 edge (tied with zone 3; lowest number wins)\n"
  )

  expect merge_log(plan_of(["111", "253", "243", "444"], 2))
    .ends_with("(tied with zones 2, 4, 5; lowest number wins)\n")

  expect merge_log(plan_of(["1111", "2553", "2443", "2443"], 3)).ends_with(
    "into zone 1 (now 6 cells): longest border, 2 edges (tied with zone 5; lowest number wins)\n"
  )
}

test "a field that's smaller than the minimum says so" {
  expect render(plan_of(["19"], 3))
    .contains("3 cells (the whole field is smaller, so it's one zone)\n")
  expect render(plan_of(["19"], 2)).contains("Minimum zone area: 2 cells\n")
}

test "a log with no merges" { expect merge_log(plan_of(["19"], 1)) == "None.\n" }

test "labels get longer when the letters run out, and never repeat" {
  (count, length) = each((1, 1), (52, 1), (53, 2), (2704, 2), (2705, 3))
  labels = map_labels(count)
  expect Set.of(labels).size == count and labels.all(label => label.size == length)
}

type Side = Int where 1 <= it <= 10
type MinArea = Int where 1 <= it <= 12

// Reads the report back as a user would, and compares it with the model's zones.
fn expect_report_matches_model(seed: u64, width: Size, height: Size, min_area: Int) {
  var rng = random.new(seed)
  digits = List.filled_by(width * height, _ => Size(rng.below(5)))
  rows = digits.chunks(width).map(row => row.map(digit => "{digit}").join(""))
  text = render(plan_of(rows.map(row => row[..]), min_area))
  [_, map, table, log] =
    text.split_text("\n\n").map(section => section.lines()) else panic("{text}")
  model = model_zones(width, digits, min_area)

  drawn = map[1..].join(" ").replace("|", " ")
  labels = drawn.words().list()
  expect map.size - 1 == height and labels.size == digits.size
  expect table.size - 2 == Set.of(model.zone_of).size
  for line in table[2..] {
    [label, zone, area, _, nitrogen, ..] = line.words().list() else panic("{line}")
    cells = List.filled_by(digits.size, cell => cell).filter(cell => labels[cell] == label)
    expect area == "{cells.size}"
    expect cells.all(cell => zone == "{model.zone_of[cell] + 1}")
    expect nitrogen == (F64(cells.sum(cell => digits[cell])) / F64(cells.size)).to_fixed(2)
  }

  expect log.size - 1 == max(model.log.size, 1)
  for index, merge in model.log {
    line = log[index + 1]
    expect line.starts_with("{index + 1}. Zone {merge.zone + 1} ({merge.area} cell")
    expect line.contains("into zone {merge.into + 1} (now {merge.area + merge.into_area} cells)")
    longest = merge.borders.map(border => border.1).max() else panic("a merge has a border")
    expect line.contains(", {longest} edge")
    expect line.contains("only neighbor") == (merge.borders.size == 1)
    expect line.contains("tied") == (merge.borders.count(border => border.1 == longest) > 1)
  }
}

test "the map, the table and the log all match the model" (
  seed: u64,
  width: Side,
  height: Side,
  min_area: MinArea,
) {
  expect_report_matches_model(seed, width, height, min_area)
}

test "a map with more zones than letters matches the model" {
  expect_report_matches_model(1, 15, 15, 1)
}
