// Moving cells with `--move`.
import server/scenarios { CommandResult, run_command }
import /src/main { expect_survey, refusal, warned, wild_warning, with_tool }
import /src/survey_text { survey_of }

const stray_cells = """
  1,1,10,12,100 2,1,22,30,190 3,1,10,12,100 4,1,40,52,260 5,1,40,52,260 6,1,40,52,260
  1,2,10,12,100 2,2,10,12,100 3,2,10,12,100 4,2,10,12,100 5,2,10,12,100 6,2,40,52,260 7,2,40,52,260
  1,3,10,12,100 3,3,10,12,100 4,3,40,52,260 5,3,40,52,260 6,3,40,52,260 7,3,40,52,260
  1,4,22,30,190 2,4,22,30,190 3,4,22,30,190 4,4,22,30,190 5,4,22,30,190 6,4,40,52,260 7,4,40,52,260
  """

test "a cell is moved to another zone" with scenarios {
  expected = """
    Field: 7 x 4, 26 cells
    Measured cells: nitrogen 26, phosphorus 26, potassium 26
    Fertility classes: 3 (class 1 is the poorest)
    Minimum zone area: 3 cells
    Zones: 4 before merging, 3 after

    Zone map
    A A A|B B B .
    A A A A|B B B
    A . A|B B B B
    C C C C C|B B

    Zones (area in cells, mean nutrients in mg/kg)
    Map  Zone  Area  Class  Nitrogen  Phosphorus  Potassium
    A       1     9      1     11.33       14.00     110.00
    B       3    12      3     37.50       48.67     246.67
    C       4     5      2     22.00       30.00     190.00

    Merges
    1. Zone 2 (1 cell, under 3) into zone 1 (now 10 cells): only neighbor, 3 edges

    Moves
    1. Cell at column 5, row 2 from zone 1 into zone 3

    """

  options = "--classes 3 --min-area 3 --move 5,2:3"
  expect_survey(survey_of(stray_cells), options, CommandResult { stdout: expected })
}

test "moves are made in order, and a cell may stay or move back" with scenarios {
  expected = """
    Field: 7 x 4, 26 cells
    Measured cells: nitrogen 26, phosphorus 26, potassium 26
    Fertility classes: 3 (class 1 is the poorest)
    Minimum zone area: 3 cells
    Zones: 4 before merging, 3 after

    Zone map
    A A A|B B B .
    A A A|B B B B
    A . A|B B B B
    C C C C C|B B

    Zones (area in cells, mean nutrients in mg/kg)
    Map  Zone  Area  Class  Nitrogen  Phosphorus  Potassium
    A       1     8      1     11.50       14.25     111.25
    B       3    13      3     35.38       45.85     235.38
    C       4     5      2     22.00       30.00     190.00

    Merges
    1. Zone 2 (1 cell, under 3) into zone 1 (now 10 cells): only neighbor, 3 edges

    Moves
    1. Cell at column 5, row 2 from zone 1 into zone 3
    2. Cell at column 4, row 2 from zone 1 into zone 3
    3. Cell at column 1, row 1 stays in zone 1
    4. Cell at column 5, row 4 from zone 4 into zone 3
    5. Cell at column 5, row 4 from zone 3 into zone 4

    """

  options =
    "--classes 3 --min-area 3 --move 5,2:3 --move 4,2:3 --move 1,1:1 --move 5,4:3 --move 5,4:4"
  expect_survey(survey_of(stray_cells), options, CommandResult { stdout: expected })
}

test "moves can change a zone's class" with scenarios {
  cells = """
    1,1,10,12,100 2,1,10,12,100 3,1,10,12,100 4,1,40,52,260 5,1,40,52,260
    1,2,10,12,100 2,2,10,12,100 3,2,10,12,100
    """

  expected = """
    Field: 5 x 2, 8 cells
    Measured cells: nitrogen 8, phosphorus 8, potassium 8
    Fertility classes: 2 (class 1 is the poorest)
    Minimum zone area: 2 cells
    Zones: 2 before merging, 2 after

    Zone map
    A A|B B B
    A A|B . .

    Zones (area in cells, mean nutrients in mg/kg)
    Map  Zone  Area  Class  Nitrogen  Phosphorus  Potassium
    A       1     4      1     10.00       12.00     100.00
    B       2     4      1     25.00       32.00     180.00

    Merges
    None.

    Moves
    1. Cell at column 3, row 1 from zone 1 into zone 2
    2. Cell at column 3, row 2 from zone 1 into zone 2

    """

  options = "--classes 2 --min-area 2 --move 3,1:2 --move 3,2:2"
  warning = wild_warning("phosphorus", "52", "column 4, row 1", "12")
  expect_survey(survey_of(cells), options, warned(expected, [warning]))
}

test "the export shows the zones after a move" with scenarios {
  cells = """
    1,1,10,12, 2,1,,, 3,1,,, 4,1,40,52,
    1,2,,, 3,2,,, 4,2,,48,
    """

  expected = """
    column,row,zone,class,nitrogen,phosphorus,potassium
    1,1,1,1,10.00,12.00,
    2,1,2,2,16.00,23.86,
    3,1,2,2,34.00,45.14,
    4,1,2,2,40.00,52.00,
    1,2,1,1,12.73,18.61,
    3,2,2,2,31.43,44.94,
    4,2,2,2,37.27,48.00,

    """

  options = "--classes 2 --min-area 2 --move 2,1:2 --csv"
  expect_survey(survey_of(cells), options, CommandResult { stdout: expected })
}

test "cells are moved in a synthetic field" with scenarios {
  expected = """
    Field: 24 x 10, 240 cells
    Fertility classes: 4 (class 1 is the poorest)
    Minimum zone area: 20 cells
    Zones: 9 before merging, 5 after

    Zone map
    A A A A A A A A|B B B|C C C C C C C|E E E E E E
    A A A A A A A A|B B B B|C C C C C C|E E E E E E
    A A A A A A A|B B B B B B B|C C C C C|E E E E E
    B B B|A A A|B B B B B B B B|C C C C|E E E E E E
    B B B B B B B B B B B B B B|D D D|E E E E E E E
    B B B B B B B B B B B B B B|D D|E E E E E E E E
    B B B B B B B B B B B B B|D D D|E E E E E E E E
    B B B B B B B B B B|D D D D D|E E E E E E E E E
    D D D D|B B B B B|D D D D D D|E E E E E E E E E
    D D D D D D D D D D D D D D D|E E E E E E E E E

    Zones (area in cells, mean nutrients in mg/kg)
    Map  Zone  Area  Class  Nitrogen  Phosphorus  Potassium
    A       1    26      1     23.56       28.39     151.27
    B       2    81      2     44.87       27.32     132.35
    C       3    22      1     25.11       33.40     188.09
    D       7    38      3     44.27       35.52     193.34
    E       8    73      4     30.61       39.91     239.88

    Merges
    1. Zone 6 (1 cell, under 20) into zone 2 (now 80 cells): longest border, 2 edges (tied with zone 3; lowest number wins)
    2. Zone 9 (2 cells, under 20) into zone 7 (now 40 cells): only neighbor, 3 edges
    3. Zone 5 (11 cells, under 20) into zone 8 (now 61 cells): longest border, 6 edges (next is zone 4 with 5)
    4. Zone 4 (12 cells, under 20) into zone 8 (now 73 cells): longest border, 7 edges (next is zone 3 with 4)

    Moves
    1. Cell at column 1, row 8 from zone 7 into zone 2
    2. Cell at column 15, row 4 from zone 7 into zone 3

    """

  options = "--seed 3 --width 24 --height 10 --classes 4 --min-area 20 --nitrogen 10:60:12"
  with_tool(() => {
    expect run_command("{options} --move 1,8:2 --move 15,4:3") == CommandResult { stdout: expected }
  })
}

test "a move that can't be made is quoted with the reason, and nothing is printed" with scenarios {
  (earlier, move, reason) = each(
    ("--move 5,2:3", "2,3:1", "that cell isn't in the field"),
    ("", "-1,1:1", "that cell isn't in the field"),
    ("--csv", "3,1:2", "that zone isn't in the table"),
    ("", "1,1:3", "that cell shares no edge with zone 3, which has to be in one piece"),
    ("--csv", "3,4:1", "it would split zone 4, which has to be in one piece"),
    (
      "--move 5,4:3 --move 4,4:3",
      "1,4:1",
      "it would leave zone 4 under the minimum area of 3 cells",
    ),
  )

  expect_survey(
    survey_of(stray_cells),
    "--classes 3 --min-area 3 {earlier} --move {move}",
    refusal("--move {move} is refused: {reason}"),
  )
}

const two_strips = """
  1,1,10,12,100 2,1,10,12,100 3,1,10,12,100 4,1,10,12,100 5,1,10,12,100
  1,2,38,45,270 2,2,38,45,270 3,2,38,45,270 4,2,38,45,270 5,2,38,45,270
  """

test "a strip can't be cut in the middle" with scenarios {
  message = "--move 3,2:1 is refused: it would split zone 2, which has to be in one piece"
  expect_survey(survey_of(two_strips), "--min-area 2 --move 3,2:1", refusal(message))
}

test "a strip can be moved from its end until it's down to the minimum area" with scenarios {
  message = "--move 4,2:1 is refused: it would leave zone 2 under the minimum area of 4 cells"
  options = "--min-area 4 --move 5,2:1 --move 4,2:1 --csv"
  expect_survey(survey_of(two_strips), options, refusal(message))
}

test "a malformed move is refused by the option's name" with scenarios {
  expect_survey(
    survey_of(stray_cells),
    "--classes 3 --min-area 3 --move 5,2:B",
    refusal("--move must be COLUMN,ROW:ZONE, all whole numbers (see --help)"),
  )
}
