// The warnings on wild readings and joined lines, and when there are none.
import random
import server/scenarios { CommandResult, run_command, write_file }
import /src/main { expect_survey, refusal, warned, wild_warning, with_tool }
import /src/survey_text { header, survey_of }

fn joined_warning(first: Int, last: Int) -> Text {
  "a quote joined lines {first} to {last}, so they were read as one"
}

fn decimal(tenths: Int) -> Text { "{tenths / 10}.{tenths % 10}".trim_suffix(".0") }

test "three slipped decimal points are warned of, and the zones stay as they are" with scenarios {
  var cells = ""
  for row in 1..=4 {
    for column in 1..=12 {
      nitrogen = if (column, row) == (2, 2) { 120 } else { 10 + column }
      phosphorus = if (column, row) == (6, 3) { 261 } else { 20 + column }
      potassium = if (column, row) == (10, 2) { 1800 } else { 100 + 8 * column }
      cells += "{column},{row},{nitrogen},{phosphorus},{potassium} "
    }
  }

  report = """
    Field: 12 x 4, 48 cells
    Measured cells: nitrogen 48, phosphorus 48, potassium 48
    Fertility classes: 4 (class 1 is the poorest)
    Minimum zone area: 6 cells
    Zones: 4 before merging, 1 after

    Zone map
    A A A A A A A A A A A A
    A A A A A A A A A A A A
    A A A A A A A A A A A A
    A A A A A A A A A A A A

    Zones (area in cells, mean nutrients in mg/kg)
    Map  Zone  Area  Class  Nitrogen  Phosphorus  Potassium
    A       1    48      1     18.75       31.40     185.75

    Merges
    1. Zone 2 (1 cell, under 6) into zone 1 (now 46 cells): only neighbor, 4 edges
    2. Zone 3 (1 cell, under 6) into zone 1 (now 47 cells): only neighbor, 4 edges
    3. Zone 4 (1 cell, under 6) into zone 1 (now 48 cells): only neighbor, 4 edges

    """

  warnings = [
    wild_warning("nitrogen", "120", "column 2, row 2", "17"),
    wild_warning("phosphorus", "261", "column 6, row 3", "27"),
    wild_warning("potassium", "1800", "column 10, row 2", "156"),
  ]

  expect_survey(survey_of(cells), "--min-area 6", warned(report, warnings))
}

test "a wild level is judged by measured cells alone, and named by the first" with scenarios {
  cells = """
    4,3,13,19,140 3,3,,17, 2,3,,, 1,3,15,84,170
    4,2,,, 3,2,,, 2,2,11,18.3, 1,2,,,
    4,1,14,84,160 3,1,,, 2,1,,, 1,1,12,20,150
    """

  export = """
    column,row,zone,class,nitrogen,phosphorus,potassium
    1,1,1,1,12.00,20.00,150.00
    2,1,1,1,12.04,30.00,153.33
    3,1,1,1,12.87,51.20,156.67
    4,1,1,1,14.00,84.00,160.00
    1,2,1,1,12.72,39.28,159.09
    2,2,1,1,11.00,18.30,157.14
    3,2,1,1,12.46,28.93,152.86
    4,2,1,1,13.24,42.21,150.91
    1,3,1,1,15.00,84.00,170.00
    2,3,1,1,12.92,38.17,161.90
    3,3,1,1,12.85,17.00,148.10
    4,3,1,1,13.00,19.00,140.00

    """

  expected = warned(export, [wild_warning("phosphorus", "84", "column 4, row 1", "20")])
  expect_survey(survey_of(cells), "--classes 2 --min-area 2 --csv", expected)
}

test "any level is wild if the median is 0, and it's given in full" with scenarios {
  cells = """
    1,1,0,20,150 2,1,0,20,150 3,1,0.125,31,180
    1,2,0,20,150 2,2,0,20,150 3,2,0,33,190
    """

  report = """
    Field: 3 x 2, 6 cells
    Measured cells: nitrogen 6, phosphorus 6, potassium 6
    Fertility classes: 2 (class 1 is the poorest)
    Minimum zone area: 2 cells
    Zones: 2 before merging, 2 after

    Zone map
    A A|B
    A A|B

    Zones (area in cells, mean nutrients in mg/kg)
    Map  Zone  Area  Class  Nitrogen  Phosphorus  Potassium
    A       1     4      1      0.00       20.00     150.00
    B       2     2      2      0.06       32.00     185.00

    Merges
    None.

    """

  warning = wild_warning("nitrogen", "0.125", "column 3, row 1", "0")
  expect_survey(survey_of(cells), "--classes 2 --min-area 2", warned(report, [warning]))
}

// Each is 0, or else exactly four times the one before or just over that.
const drawn_tenths = [0, 11, 44, 45, 180, 181]

type Drawn = Int where 0 <= it < 6
type DrawnCells = List<[Drawn?; 3]> where it.size <= 11

test "just the nutrients with a level over four times their median are warned of" (
  first: Drawn,
  rest: DrawnCells,
  seed: u64,
  is_export: Bool,
) with scenarios {
  var cells: List<[Drawn?; 3]> = [[first, none, none]]
  cells.extend(rest)
  tenths = cells.map(cell => cell.map(drawn => drawn.map(at => drawn_tenths[at])))

  var warnings = List<Text>()
  for at, nutrient in ["nitrogen", "phosphorus", "potassium"] {
    levels = tenths.filter_map(cell => cell[at]).sorted()
    highest = levels.last() else continue
    median = levels[levels.size / 2]
    cell = tenths.find_where(each => each[at] == highest) else panic("it came from a cell")
    place = "column {cell % 3 + 1}, row {cell / 3 + 1}"
    if highest > 4 * median {
      warnings.push(wild_warning(nutrient, decimal(highest), place, decimal(median)))
    }
  }

  var rng = random.new(seed)
  var lines = List.filled_by(tenths.size, cell => {
    levels = tenths[cell].map(level => level.map(each => decimal(each)) else "")
    "{cell % 3 + 1},{cell / 3 + 1},{levels.join(",")}"
  })

  rng.shuffle(edit lines)
  with_tool(() => {
    write_file("field.csv", survey_of(lines.join(" ")))
    result = run_command(if is_export { "--survey field.csv --csv" } else { "--survey field.csv" })
    expect result == warned(result.stdout, warnings)
  })
}

test "ditto marks that swallow a cell are warned of" with scenarios {
  file = """
    column,row,nitrogen,phosphorus,potassium,notes
    1,1,10,20,170,wet
    2,1,11,20,170,"
    3,1,40,50,270,"
    4,1,12,20,170,
    1,2,10,20,170,
    2,2,10,20,170,
    3,2,10,20,170,
    4,2,10,20,170,

    """

  report = """
    Field: 4 x 2, 7 cells
    Measured cells: nitrogen 7, phosphorus 7, potassium 7
    Fertility classes: 1 (class 1 is the poorest)
    Minimum zone area: 1 cell
    Zones: 1 before merging, 1 after

    Zone map
    A A . A
    A A A A

    Zones (area in cells, mean nutrients in mg/kg)
    Map  Zone  Area  Class  Nitrogen  Phosphorus  Potassium
    A       1     7      1     10.43       20.00     170.00

    Merges
    None.

    """

  expect_survey(file, "--classes 1 --min-area 1", warned(report, [joined_warning(3, 4)]))
}

test "a header that's written over two lines is warned of" with scenarios {
  file = "{header},\"lab\r\nnotes\"\r\n"
    + "1,1,12,20,150,\r\n2,1,,,,\r\n3,1,,26,,\r\n4,1,30,44,2.4E+02,\r\n"

  export = """
    column,row,zone,class,nitrogen,phosphorus,potassium
    1,1,1,1,12.00,20.00,150.00
    2,1,1,1,15.60,25.33,168.00
    3,1,1,1,26.40,26.00,222.00
    4,1,1,1,30.00,44.00,240.00

    """

  expect_survey(file, "--classes 2 --min-area 2 --csv", warned(export, [joined_warning(1, 2)]))
}

type Breaks = Int where 0 <= it <= 2

// How a header or a cell is written: what's skipped above it, and the line breaks in two notes.
data Writing { has_gap: Bool, first_note: Breaks, last_note: Breaks }
type Writings = List<Writing> where it.size <= 5

test "each header or cell that's written over several lines is warned of, before any level" (
  top: Writing,
  cells: Writings,
  is_crlf: Bool,
  is_export: Bool,
) with scenarios {
  var records: List<(Text, Writing)> = [(header, top)]
  for at, writing in cells { records.push(("{at + 1},1,10,,", writing)) }

  var file = "", warnings = List<Text>()
  for (values, writing) in records {
    // These three lines have no value, so they're neither a header nor a cell.
    if writing.has_gap { file += "\n\"\n\",,\n" }

    first = file.count("\n") + 1
    file += "\"{"a \"\"b\"\",\n".repeat(writing.first_note)}\",{values}"
    file += ", \"{"\n".repeat(writing.last_note)}\" \n"
    last = file.count("\n")
    if last > first { warnings.push(joined_warning(first, last)) }
  }

  file += ",1,2,10,50,1,\n,2,2,10,1,1,\n,3,2,99,1,5,"
  warnings.push(wild_warning("nitrogen", "99", "column 3, row 2", "10"))
  warnings.push(wild_warning("phosphorus", "50", "column 1, row 2", "1"))
  warnings.push(wild_warning("potassium", "5", "column 3, row 2", "1"))
  with_tool(() => {
    write_file("field.csv", file.replace("\n", if is_crlf { "\r\n" } else { "\n" }))
    result = run_command(if is_export { "--survey field.csv --csv" } else { "--survey field.csv" })
    expect result == warned(result.stdout, warnings)
  })
}

test "a run that's refused gives no warning" with scenarios {
  file = survey_of("1,1,1,, 2,1,1,,") + "4,1,9,,\"\n\"\n"
  message = """
    the field is in several pieces, and each needs at least 2 cells:
      the piece at column 4, row 1 has 1 cell
    """

  (options, expected) = each(
    ("--min-area 2", refusal(message)),
    ("--min-area 1 --move 3,1:1", refusal("--move 3,1:1 is refused: that cell isn't in the field")),
  )

  expect_survey(file, options, expected)
}

test "a synthetic field gives no warning, however high its peaks" with scenarios {
  with_tool(() => { expect run_command("--nitrogen 0:1000000:2").stderr == "" })
}
