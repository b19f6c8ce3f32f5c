// These tests run the real main on a simulated machine.
import random
import server/scenarios { CommandResult, run_command, start_command, write_file }
import ./survey_text { header, survey_of }

pub fn with_tool(scene: fn()) { scenarios.run(main, autostart: false, scene) }

pub fn expect_survey(file: Str, options: Str, expected: CommandResult) {
  with_tool(() => {
    write_file("field.csv", file)
    expect run_command("--survey field.csv {options}") == expected
  })
}

pub fn refusal(message: Str) -> CommandResult {
  CommandResult { exit_code: 2, stderr: "soil-zones: {message}\n" }
}

// What a run that succeeds prints, with these warnings.
pub fn warned(stdout: Str, warnings: [Text]) -> CommandResult {
  CommandResult { stdout, stderr: warnings.map(each => "soil-zones: warning: {each}\n").join("") }
}

pub fn wild_warning(nutrient: Str, level: Str, cell: Str, median: Str) -> Text {
  "{nutrient} of {level} at {cell} is more than four times the median of {median}"
}

pub fn joined_warning(first: Int, last: Int) -> Text {
  "a quote joined lines {first} to {last}, so they were read as one"
}

test "a report that can't be written exits with 1, and says so" with scenarios {
  with_tool(() => {
    tool = start_command("--width 3 --height 2")
    tool.close_output()
    expect tool.wait_for_exit(1s) == 1
    expect tool.stderr()
      == "soil-zones: the output is incomplete: \"standard output\": it's closed\n"
  })
}

const stray_cells = """
  1,1,10,12,100 2,1,22,30,190 3,1,10,12,100 4,1,40,52,260 5,1,40,52,260 6,1,40,52,260
  1,2,10,12,100 2,2,10,12,100 3,2,10,12,100 4,2,10,12,100 5,2,10,12,100 6,2,40,52,260 7,2,40,52,260
  1,3,10,12,100 3,3,10,12,100 4,3,40,52,260 5,3,40,52,260 6,3,40,52,260 7,3,40,52,260
  1,4,22,30,190 2,4,22,30,190 3,4,22,30,190 4,4,22,30,190 5,4,22,30,190 6,4,40,52,260 7,4,40,52,260
  """

test "a cell is moved to another zone" with scenarios {
  expected = """
    Field: 7 x 4, 26 cells
    Measured cells: nitrogen 26, phosphorus 26, potassium 26
    Fertility classes: 3 (class 1 is the poorest)
    Minimum zone area: 3 cells
    Zones: 4 before merging, 3 after

    Zone map
    A A A|B B B .
    A A A A|B B B
    A . A|B B B B
    C C C C C|B B

    Zones (area in cells, mean nutrients in mg/kg)
    Map  Zone  Area  Class  Nitrogen  Phosphorus  Potassium
    A       1     9      1     11.33       14.00     110.00
    B       3    12      3     37.50       48.67     246.67
    C       4     5      2     22.00       30.00     190.00

    Merges
    1. Zone 2 (1 cell, under 3) into zone 1 (now 10 cells): only neighbor, 3 edges

    Moves
    1. Cell at column 5, row 2 from zone 1 into zone 3

    """

  options = "--classes 3 --min-area 3 --move 5,2:3"
  expect_survey(survey_of(stray_cells), options, CommandResult { stdout: expected })
}

test "moves are made in order, and a cell may stay or move back" with scenarios {
  expected = """
    Field: 7 x 4, 26 cells
    Measured cells: nitrogen 26, phosphorus 26, potassium 26
    Fertility classes: 3 (class 1 is the poorest)
    Minimum zone area: 3 cells
    Zones: 4 before merging, 3 after

    Zone map
    A A A|B B B .
    A A A|B B B B
    A . A|B B B B
    C C C C C|B B

    Zones (area in cells, mean nutrients in mg/kg)
    Map  Zone  Area  Class  Nitrogen  Phosphorus  Potassium
    A       1     8      1     11.50       14.25     111.25
    B       3    13      3     35.38       45.85     235.38
    C       4     5      2     22.00       30.00     190.00

    Merges
    1. Zone 2 (1 cell, under 3) into zone 1 (now 10 cells): only neighbor, 3 edges

    Moves
    1. Cell at column 5, row 2 from zone 1 into zone 3
    2. Cell at column 4, row 2 from zone 1 into zone 3
    3. Cell at column 1, row 1 stays in zone 1
    4. Cell at column 5, row 4 from zone 4 into zone 3
    5. Cell at column 5, row 4 from zone 3 into zone 4

    """

  options =
    "--classes 3 --min-area 3 --move 5,2:3 --move 4,2:3 --move 1,1:1 --move 5,4:3 --move 5,4:4"
  expect_survey(survey_of(stray_cells), options, CommandResult { stdout: expected })
}

test "moves can change a zone's class" with scenarios {
  cells = """
    1,1,10,12,100 2,1,10,12,100 3,1,10,12,100 4,1,40,52,260 5,1,40,52,260
    1,2,10,12,100 2,2,10,12,100 3,2,10,12,100
    """

  expected = """
    Field: 5 x 2, 8 cells
    Measured cells: nitrogen 8, phosphorus 8, potassium 8
    Fertility classes: 2 (class 1 is the poorest)
    Minimum zone area: 2 cells
    Zones: 2 before merging, 2 after

    Zone map
    A A|B B B
    A A|B . .

    Zones (area in cells, mean nutrients in mg/kg)
    Map  Zone  Area  Class  Nitrogen  Phosphorus  Potassium
    A       1     4      1     10.00       12.00     100.00
    B       2     4      1     25.00       32.00     180.00

    Merges
    None.

    Moves
    1. Cell at column 3, row 1 from zone 1 into zone 2
    2. Cell at column 3, row 2 from zone 1 into zone 2

    """

  options = "--classes 2 --min-area 2 --move 3,1:2 --move 3,2:2"
  warning = wild_warning("phosphorus", "52", "column 4, row 1", "12")
  expect_survey(survey_of(cells), options, warned(expected, [warning]))
}

test "the export shows the zones after a move" with scenarios {
  cells = """
    1,1,10,12, 2,1,,, 3,1,,, 4,1,40,52,
    1,2,,, 3,2,,, 4,2,,48,
    """

  expected = """
    column,row,zone,class,nitrogen,phosphorus,potassium
    1,1,1,1,10.00,12.00,
    2,1,2,2,16.00,23.86,
    3,1,2,2,34.00,45.14,
    4,1,2,2,40.00,52.00,
    1,2,1,1,12.73,18.61,
    3,2,2,2,31.43,44.94,
    4,2,2,2,37.27,48.00,

    """

  options = "--classes 2 --min-area 2 --move 2,1:2 --csv"
  expect_survey(survey_of(cells), options, CommandResult { stdout: expected })
}

test "cells are moved in a synthetic field" with scenarios {
  expected = """
    Field: 24 x 10, 240 cells
    Fertility classes: 4 (class 1 is the poorest)
    Minimum zone area: 20 cells
    Zones: 9 before merging, 5 after

    Zone map
    A A A A A A A A|B B B|C C C C C C C|E E E E E E
    A A A A A A A A|B B B B|C C C C C C|E E E E E E
    A A A A A A A|B B B B B B B|C C C C C|E E E E E
    B B B|A A A|B B B B B B B B|C C C C|E E E E E E
    B B B B B B B B B B B B B B|D D D|E E E E E E E
    B B B B B B B B B B B B B B|D D|E E E E E E E E
    B B B B B B B B B B B B B|D D D|E E E E E E E E
    B B B B B B B B B B|D D D D D|E E E E E E E E E
    D D D D|B B B B B|D D D D D D|E E E E E E E E E
    D D D D D D D D D D D D D D D|E E E E E E E E E

    Zones (area in cells, mean nutrients in mg/kg)
    Map  Zone  Area  Class  Nitrogen  Phosphorus  Potassium
    A       1    26      1     23.56       28.39     151.27
    B       2    81      2     44.87       27.32     132.35
    C       3    22      1     25.11       33.40     188.09
    D       7    38      3     44.27       35.52     193.34
    E       8    73      4     30.61       39.91     239.88

    Merges
    1. Zone 6 (1 cell, under 20) into zone 2 (now 80 cells): longest border, 2 edges (tied with zone 3; lowest number wins)
    2. Zone 9 (2 cells, under 20) into zone 7 (now 40 cells): only neighbor, 3 edges
    3. Zone 5 (11 cells, under 20) into zone 8 (now 61 cells): longest border, 6 edges (next is zone 4 with 5)
    4. Zone 4 (12 cells, under 20) into zone 8 (now 73 cells): longest border, 7 edges (next is zone 3 with 4)

    Moves
    1. Cell at column 1, row 8 from zone 7 into zone 2
    2. Cell at column 15, row 4 from zone 7 into zone 3

    """

  options = "--seed 3 --width 24 --height 10 --classes 4 --min-area 20 --nitrogen 10:60:12"
  with_tool(() => {
    expect run_command("{options} --move 1,8:2 --move 15,4:3") == CommandResult { stdout: expected }
  })
}

test "a move that can't be made is quoted with the reason, and nothing is printed" with scenarios {
  (earlier, move, reason) = each(
    ("--move 5,2:3", "2,3:1", "that cell isn't in the field"),
    ("", "-1,1:1", "that cell isn't in the field"),
    ("--csv", "3,1:2", "that zone isn't in the table"),
    ("", "1,1:3", "that cell shares no edge with zone 3, which has to be in one piece"),
    ("--csv", "3,4:1", "it would split zone 4, which has to be in one piece"),
    (
      "--move 5,4:3 --move 4,4:3",
      "1,4:1",
      "it would leave zone 4 under the minimum area of 3 cells",
    ),
  )

  expect_survey(
    survey_of(stray_cells),
    "--classes 3 --min-area 3 {earlier} --move {move}",
    refusal("--move {move} is refused: {reason}"),
  )
}

test "a malformed move is refused by the option's name" with scenarios {
  expect_survey(
    survey_of(stray_cells),
    "--classes 3 --min-area 3 --move 5,2:B",
    refusal("--move must be COLUMN,ROW:ZONE, all whole numbers (see --help)"),
  )
}

test "three slipped decimal points are warned of, and the zones stay as they are" with scenarios {
  var cells = ""
  for row in 1..=4 {
    for column in 1..=12 {
      nitrogen = if (column, row) == (2, 2) { 120 } else { 10 + column }
      phosphorus = if (column, row) == (6, 3) { 261 } else { 20 + column }
      potassium = if (column, row) == (10, 2) { 1800 } else { 100 + 8 * column }
      cells += "{column},{row},{nitrogen},{phosphorus},{potassium} "
    }
  }

  report = """
    Field: 12 x 4, 48 cells
    Measured cells: nitrogen 48, phosphorus 48, potassium 48
    Fertility classes: 4 (class 1 is the poorest)
    Minimum zone area: 6 cells
    Zones: 4 before merging, 1 after

    Zone map
    A A A A A A A A A A A A
    A A A A A A A A A A A A
    A A A A A A A A A A A A
    A A A A A A A A A A A A

    Zones (area in cells, mean nutrients in mg/kg)
    Map  Zone  Area  Class  Nitrogen  Phosphorus  Potassium
    A       1    48      1     18.75       31.40     185.75

    Merges
    1. Zone 2 (1 cell, under 6) into zone 1 (now 46 cells): only neighbor, 4 edges
    2. Zone 3 (1 cell, under 6) into zone 1 (now 47 cells): only neighbor, 4 edges
    3. Zone 4 (1 cell, under 6) into zone 1 (now 48 cells): only neighbor, 4 edges

    """

  warnings = [
    wild_warning("nitrogen", "120", "column 2, row 2", "17"),
    wild_warning("phosphorus", "261", "column 6, row 3", "27"),
    wild_warning("potassium", "1800", "column 10, row 2", "156"),
  ]

  expect_survey(survey_of(cells), "--min-area 6", warned(report, warnings))
}

test "a wild level is judged by measured cells alone, and named by the first" with scenarios {
  cells = """
    4,3,13,19,140 3,3,,17, 2,3,,, 1,3,15,84,170
    4,2,,, 3,2,,, 2,2,11,18.3, 1,2,,,
    4,1,14,84,160 3,1,,, 2,1,,, 1,1,12,20,150
    """

  export = """
    column,row,zone,class,nitrogen,phosphorus,potassium
    1,1,1,1,12.00,20.00,150.00
    2,1,1,1,12.04,30.00,153.33
    3,1,1,1,12.87,51.20,156.67
    4,1,1,1,14.00,84.00,160.00
    1,2,1,1,12.72,39.28,159.09
    2,2,1,1,11.00,18.30,157.14
    3,2,1,1,12.46,28.93,152.86
    4,2,1,1,13.24,42.21,150.91
    1,3,1,1,15.00,84.00,170.00
    2,3,1,1,12.92,38.17,161.90
    3,3,1,1,12.85,17.00,148.10
    4,3,1,1,13.00,19.00,140.00

    """

  expected = warned(export, [wild_warning("phosphorus", "84", "column 4, row 1", "20")])
  expect_survey(survey_of(cells), "--classes 2 --min-area 2 --csv", expected)
}

// Each is 0, or else exactly four times the one before or just over that.
const drawn_tenths = [0, 11, 44, 45, 180, 181]

type Drawn = Int where 0 <= it < 6
type DrawnCells = List<[Drawn?; 3]> where it.size <= 11

fn decimal(tenths: Int) -> Text { "{tenths / 10}.{tenths % 10}".trim_suffix(".0") }

test "just the nutrients with a level over four times their median are warned of" (
  first: Drawn,
  rest: DrawnCells,
  seed: u64,
  is_export: Bool,
) with scenarios {
  var cells: List<[Drawn?; 3]> = [[first, none, none]]
  cells.extend(rest)
  tenths = cells.map(cell => cell.map(drawn => drawn.map(at => drawn_tenths[at])))

  var warnings = List<Text>()
  for at, nutrient in ["nitrogen", "phosphorus", "potassium"] {
    levels = tenths.filter_map(cell => cell[at]).sorted()
    highest = levels.last() else continue
    median = levels[levels.size / 2]
    cell = tenths.find_where(each => each[at] == highest) else panic("it came from a cell")
    place = "column {cell % 3 + 1}, row {cell / 3 + 1}"
    if highest > 4 * median {
      warnings.push(wild_warning(nutrient, decimal(highest), place, decimal(median)))
    }
  }

  var rng = random.new(seed)
  var lines = List.filled_by(tenths.size, cell => {
    levels = tenths[cell].map(level => level.map(each => decimal(each)) else "")
    "{cell % 3 + 1},{cell / 3 + 1},{levels.join(",")}"
  })

  rng.shuffle(edit lines)
  with_tool(() => {
    write_file("field.csv", survey_of(lines.join(" ")))
    result = run_command(if is_export { "--survey field.csv --csv" } else { "--survey field.csv" })
    expect result == warned(result.stdout, warnings)
  })
}

test "a run that's refused gives no warning" with scenarios {
  file = survey_of("1,1,1,, 2,1,1,,") + "4,1,9,,\"\n\"\n"
  message = """
    the field is in several pieces, and each needs at least 2 cells:
      the piece at column 4, row 1 has 1 cell
    """

  (options, expected) = each(
    ("--min-area 2", refusal(message)),
    ("--min-area 1 --move 3,1:1", refusal("--move 3,1:1 is refused: that cell isn't in the field")),
  )

  expect_survey(file, options, expected)
}

test "a synthetic field gives no warning, however high its peaks" with scenarios {
  with_tool(() => { expect run_command("--nitrogen 0:1000000:2").stderr == "" })
}

test "a report that's cut short still gets its warnings, and exits with 1" with scenarios {
  with_tool(() => {
    write_file("field.csv", survey_of("1,1,1,, 2,1,1,, 3,1,9,,"))
    tool = start_command("--survey field.csv")
    tool.close_output()
    expect tool.wait_for_exit(1s) == 1
    expect tool.stderr().ends_with("{wild_warning("nitrogen", "9", "column 3, row 1", "1")}\n")
  })
}

test "ditto marks that swallow a cell are warned of" with scenarios {
  file = """
    column,row,nitrogen,phosphorus,potassium,notes
    1,1,10,20,170,wet
    2,1,11,20,170,"
    3,1,40,50,270,"
    4,1,12,20,170,
    1,2,10,20,170,
    2,2,10,20,170,
    3,2,10,20,170,
    4,2,10,20,170,

    """

  report = """
    Field: 4 x 2, 7 cells
    Measured cells: nitrogen 7, phosphorus 7, potassium 7
    Fertility classes: 1 (class 1 is the poorest)
    Minimum zone area: 1 cell
    Zones: 1 before merging, 1 after

    Zone map
    A A . A
    A A A A

    Zones (area in cells, mean nutrients in mg/kg)
    Map  Zone  Area  Class  Nitrogen  Phosphorus  Potassium
    A       1     7      1     10.43       20.00     170.00

    Merges
    None.

    """

  expect_survey(file, "--classes 1 --min-area 1", warned(report, [joined_warning(3, 4)]))
}

type Breaks = Int where 0 <= it <= 2

// How a header or a cell is written: what's skipped above it, and the line breaks in two notes.
data Writing { has_gap: Bool, first_note: Breaks, last_note: Breaks }
type Writings = List<Writing> where it.size <= 5

test "each header or cell that's written over several lines is warned of, before any level" (
  top: Writing,
  cells: Writings,
  is_crlf: Bool,
  is_export: Bool,
) with scenarios {
  var records: List<(Text, Writing)> = [(header, top)]
  for at, writing in cells { records.push(("{at + 1},1,10,,", writing)) }

  var file = "", warnings = List<Text>()
  for (values, writing) in records {
    // These three lines have no value, so they're neither a header nor a cell.
    if writing.has_gap { file += "\n\"\n\",,\n" }

    first = file.count("\n") + 1
    file += "\"{"a \"\"b\"\",\n".repeat(writing.first_note)}\",{values}"
    file += ", \"{"\n".repeat(writing.last_note)}\" \n"
    last = file.count("\n")
    if last > first { warnings.push(joined_warning(first, last)) }
  }

  file += ",1,2,10,50,1,\n,2,2,10,1,1,\n,3,2,99,1,5,"
  warnings.push(wild_warning("nitrogen", "99", "column 3, row 2", "10"))
  warnings.push(wild_warning("phosphorus", "50", "column 1, row 2", "1"))
  warnings.push(wild_warning("potassium", "5", "column 3, row 2", "1"))
  with_tool(() => {
    write_file("field.csv", file.replace("\n", if is_crlf { "\r\n" } else { "\n" }))
    result = run_command(if is_export { "--survey field.csv --csv" } else { "--survey field.csv" })
    expect result == warned(result.stdout, warnings)
  })
}
