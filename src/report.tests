import random
import ./field { survey_with }
import ./pictures { move_of, picture_of, plan_of, speckle_with_holes }
import ./pieces { SmallPieces }
import ./zoning_model { ModelMerge, model_zones }

fn report_of(rows: [Str], min_area: Int) -> Text { render(plan_of(rows, min_area), :synthetic) }

test "a whole report" {
  expected = """
    Field: 5 x 3, 15 cells
    Fertility classes: 5 (class 1 is the poorest)
    Minimum zone area: 3 cells
    Zones: 5 before merging, 2 after

    Zone map
    A A A|B B
    A A A|B B
    A A A|B B

    Zones (area in cells, mean nutrients in mg/kg)
    Map  Zone  Area  Class  Nitrogen  Phosphorus  Potassium
    A       2     9      1      1.78        3.56      17.78
    B       3     6      5      8.67       17.33      86.67

    Merges
    1. Zone 1 (1 cell, under 3) into zone 2 (now 8 cells): only neighbor, 2 edges
    2. Zone 4 (1 cell, under 3) into zone 3 (now 6 cells): longest border, 3 edges (next is zone 2 with 1)
    3. Zone 5 (1 cell, under 3) into zone 2 (now 9 cells): only neighbor, 2 edges

    """

  expect report_of(["51199", "11179", "41199"], 3) == expected
}

test "a tie names the zones that lost it, and no shorter border" {
  expect merge_log(plan_of(["11599"], 2)).ends_with(
    "into zone 1 (now 3 cells): longest border, 1 edge (tied with zone 3; lowest number wins)\n"
  )

  expect merge_log(plan_of(["111", "253", "243", "444"], 2))
    .ends_with("(tied with zones 2, 4, 5; lowest number wins)\n")

  expect merge_log(plan_of(["1111", "2553", "2443", "2443"], 3)).ends_with(
    "into zone 1 (now 6 cells): longest border, 2 edges (tied with zone 5; lowest number wins)\n"
  )
}

test "the runner-up has the next longest border, and the lowest number of those that do" {
  // The 5s share one edge with zone 2, and two each with zones 4 and 5.
  expect merge_log(plan_of(["11111", "25553", "24433", "24433", "24433"], 4))
    .ends_with("into zone 1 (now 8 cells): longest border, 3 edges (next is zone 4 with 2)\n")
}

test "a field that's smaller than the minimum says so" {
  expect report_of(["19"], 3).contains("3 cells (the whole field is smaller, so it's one zone)\n")
  expect report_of(["19"], 2).contains("Minimum zone area: 2 cells\n")
}

test "a log with no merges" { expect merge_log(plan_of(["19"], 1)) == "None.\n" }

test "labels get longer when the letters run out, and never repeat" {
  (count, length) = each((1, 1), (52, 1), (53, 2), (2704, 2), (2705, 3))
  labels = map_labels(count)
  expect Set.of(labels).size == count and labels.all(label => label.size == length)
}

test "labels run from A to Z, and then from a to z" {
  alphabet = List.filled_by(26, at => "{Char(u8(at) + 'A')}")
  expect map_labels(52) == alphabet + alphabet.map(letter => letter.lower_ascii())
}

type Side = Int where 1 <= it <= 10
type MinArea = Int where 1 <= it <= 12

fn counted(count: Int, noun: Str) -> Text {
  if count == 1 { "1 {noun}" } else { "{count} {noun}s" }
}

// Each cell has its zone's label, with a `|` just where a row crosses into another zone. An outside
// square has as many dots.
fn expected_map(
  squares: [Size?],
  zone_of: [Int],
  width: Size,
  label_of: Map<Int, Text>,
) -> List<Text> {
  var rows: List<Text> = List.filled(squares.size / width, ""), cell = 0
  for at, square in squares {
    edit row = rows[at / width]
    if square is none {
      row.add((if at % width == 0 { "" } else { " " }) + ".".repeat(label_of[zone_of[0]].size))
      continue
    }

    if at % width > 0 {
      row.add(if squares[at - 1] is none or zone_of[cell] == zone_of[cell - 1] { " " } else { "|" })
    }

    row.add(label_of[zone_of[cell]])
    cell += 1
  }

  rows
}

// The table's columns after the label, for a zone whose cells have the digits `own`. A digit's
// class is its rank among all of the field's.
fn expected_columns(zone: Int, own: [Size], all: [Size]) -> List<Text> {
  commonest = own.min_by(digit => (-own.count(each => each == digit), digit)) else panic("no cells")
  class = Set.of(all).count(digit => digit <= commonest)
  means = [1, 2, 10].map(step => (F64(step * own.sum()) / F64(own.size)).to_fixed(2))
  ["{zone + 1}", "{own.size}", "{class}", means[0], means[1], means[2]]
}

// The model lists a merge's borders from the lowest zone up.
fn expected_reason(merge: ModelMerge) -> Text {
  var edges = 0, best_rivals = List<Text>(), best_length = 0
  for (zone, length) in merge.borders {
    if zone == merge.into {
      edges = length
    } else if length > best_length {
      best_rivals = ["{zone + 1}"]
      best_length = length
    } else if length == best_length {
      best_rivals.push("{zone + 1}")
    }
  }

  if best_rivals.is_empty() { return "only neighbor, {counted(edges, "edge")}" }
  aside = if best_length < edges {
    "next is zone {best_rivals[0]} with {best_length}"
  } else if best_rivals.size == 1 {
    "tied with zone {best_rivals[0]}; lowest number wins"
  } else {
    "tied with zones {best_rivals.join(", ")}; lowest number wins"
  }

  "longest border, {counted(edges, "edge")} ({aside})"
}

fn expected_log(merges: [ModelMerge], min_area: Int) -> List<Text> {
  if merges.is_empty() { return ["None."] }

  List.filled_by(merges.size, index => {
    merge = merges[index]
    gone = "Zone {merge.zone + 1} ({counted(merge.area, "cell")}, under {min_area})"
    grown = "zone {merge.into + 1} (now {merge.area + merge.into_area} cells)"
    "{index + 1}. {gone} into {grown}: {expected_reason(merge)}"
  })
}

fn expect_report_matches_model(seed: u64, width: Size, height: Size, min_area: Int) {
  var rng = random.new(seed)
  expect_report_of(List.filled_by(width * height, _ => some(Size(rng.below(5)))), width, min_area)
}

// Reads the report back as a user would, and compares all of it with the model's zones.
fn expect_report_of(squares: [Size?], width: Size, min_area: Int) {
  (digits, height) = (squares.filter_map(digit => digit), squares.size / width)
  text = report_of(picture_of(width, squares).map(row => row[..]), min_area)
  [top, map, table, log] = text.split_text("\n\n")
      .map(section => section.lines().map(line => "{line}"))
    else panic("{text}")

  model = model_zones(width, squares, min_area)
  zones = Set.of(model.zone_of).keys().sorted()

  aside = if digits.size < min_area {
    " (the whole field is smaller, so it's one zone)"
  } else {
    ""
  }

  expect top == [
    "Field: {width} x {height}, {counted(digits.size, "cell")}",
    "Fertility classes: {Set.of(digits).size} (class 1 is the poorest)",
    "Minimum zone area: {counted(min_area, "cell")}{aside}",
    "Zones: {zones.size + model.log.size} before merging, {zones.size} after",
  ]

  expect table.size - 2 == zones.size
  cells = List.filled_by(digits.size, cell => cell)
  var label_of = Map<Int, Text>()
  for position, zone in zones {
    columns = table[position + 2].words().map(word => "{word}")
    own = cells.filter(cell => model.zone_of[cell] == zone).map(cell => digits[cell])
    expect columns[1..] == expected_columns(zone, own, digits)
    label_of[zone] = columns[0]
  }

  expect Set.of(label_of.values()).size == zones.size
  expect map[1..] == expected_map(squares, model.zone_of, width, label_of)
  expect log[1..] == expected_log(model.log, min_area)
}

test "the map, the table and the log all match the model" (
  seed: u64,
  width: Side,
  height: Side,
  min_area: MinArea,
) {
  expect_report_matches_model(seed, width, height, min_area)
}

test "a map with more zones than letters matches the model" {
  expect_report_matches_model(1, 15, 15, 1)
}

test "large speckled fields match the model, with every kind of reason" {
  expect_report_matches_model(each(1, 2, 3), 12, 11, each(2, 6, 20))
}

test "an outside cell is a dot, with no `|` beside it" {
  expect report_of(["....", ".19.", "1199", "1.99"], 1)
    .contains("Zone map\n. . . .\n. A|B .\nA A|B B\nA . B B\n\n")
}

test "a field with holes matches the model, unless it has a small piece" (
  seed: u64,
  width: Side,
  height: Side,
  min_area: MinArea,
) {
  var rng = random.new(seed)

  // plan.tests checks that just the right fields are refused.
  expect_report_of(
    speckle_with_holes(edit rng, width * height, 5),
    width,
    min_area,
  ) catch SmallPieces(_) {}
}

test "an outside cell gets more dots when the labels get longer" {
  var rng = random.new(1)
  expect_report_of(speckle_with_holes(edit rng, 15 * 15, 5), 15, 1)
  expect report_of(["19".repeat(27) + ".1"], 1).contains("|BA|BB .. BC\n")
}

test "a survey's report counts what was measured, and has no mean for a blank nutrient" {
  (source, counts, means) = each(
    (survey_with(0, 2, 1), "nitrogen 0, phosphorus 2, potassium 1", "    -       10.00      50.00"),
    (survey_with(1, 0, 2), "nitrogen 1, phosphorus 0, potassium 2", " 5.00           -      50.00"),
    (survey_with(2, 1, 0), "nitrogen 2, phosphorus 1, potassium 0", " 5.00       10.00          -"),
  )

  text = render(plan_of(["19"], 2), source)
  expect text.starts_with("Field: 2 x 1, 2 cells\nMeasured cells: {counts}\nFertility classes: ")
  expect text.contains(" {means}\n")
}

test "zones keep their numbers and letters when a move changes which comes first" {
  expected = """
    Field: 3 x 2, 6 cells
    Fertility classes: 2 (class 1 is the poorest)
    Minimum zone area: 2 cells
    Zones: 2 before merging, 2 after

    Zone map
    B B B
    A A|B

    Zones (area in cells, mean nutrients in mg/kg)
    Map  Zone  Area  Class  Nitrogen  Phosphorus  Potassium
    A       1     2      1      1.00        2.00      10.00
    B       2     4      2      7.00       14.00      70.00

    Merges
    None.

    Moves
    1. Cell at column 1, row 1 from zone 1 into zone 2
    2. Cell at column 1, row 1 stays in zone 2

    """

  moved = plan_of(["199", "119"], 2).with_moves([move_of("1,1:2"), move_of("1,1:2")])
  expect render(moved, :synthetic) == expected
}
