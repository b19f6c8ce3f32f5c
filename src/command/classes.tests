// How a survey's cells are put in classes, and how those are numbered.
import server/scenarios { CommandResult, run_command, write_file }
import /src/main { expect_survey, with_tool }
import /src/survey_text { survey_of }

test "blanks of one level get one class, as if it had been typed in" with scenarios {
  cells = """
    1,1,10,, 2,1,?,, 3,1,13,,
    1,2,?,, 2,2,?,, 3,2,?,,
    1,3,13,, 2,3,?,, 3,3,10,,
    """

  (level, measured) = each(("", 4), ("11.5", 9))
  expected = """
    Field: 3 x 3, 9 cells
    Measured cells: nitrogen {measured}, phosphorus 0, potassium 0
    Fertility classes: 3 (class 1 is the poorest)
    Minimum zone area: 1 cell
    Zones: 5 before merging, 5 after

    Zone map
    A|B|C
    B B B
    D|B|E

    Zones (area in cells, mean nutrients in mg/kg)
    Map  Zone  Area  Class  Nitrogen  Phosphorus  Potassium
    A       1     1      1     10.00           -          -
    B       2     5      2     11.50           -          -
    C       3     1      3     13.00           -          -
    D       4     1      3     13.00           -          -
    E       5     1      1     10.00           -          -

    Merges
    None.

    """

  file = survey_of(cells.replace("?", level))
  expect_survey(file, "--min-area 1", CommandResult { stdout: expected })
}

test "blanks of one mix get one class, with classes to spare" with scenarios {
  cells = """
    1,1,10.1,,120 2,1,,, 3,1,13.3,,190
    1,2,,, 2,2,,, 3,2,,,
    1,3,13.3,,190 2,3,,, 3,3,10.1,,120
    """

  expected = """
    column,row,zone,class,nitrogen,phosphorus,potassium
    1,1,1,1,10.10,,120.00
    2,1,2,2,11.70,,155.00
    3,1,3,3,13.30,,190.00
    1,2,2,2,11.70,,155.00
    2,2,2,2,11.70,,155.00
    3,2,2,2,11.70,,155.00
    1,3,4,3,13.30,,190.00
    2,3,2,2,11.70,,155.00
    3,3,5,1,10.10,,120.00

    """

  options = "--classes 6 --min-area 1 --csv"
  expect_survey(survey_of(cells), options, CommandResult { stdout: expected })
}

test "cells of one mix get one class, even halfway between two" with scenarios {
  cells = """
    1,1,,3, 2,1,5,, 3,1,,20,
    1,2,,, 2,2,5,, 3,2,,,
    1,3,,, 2,3,34,, 3,3,,,
    1,4,,3, 2,4,34,, 3,4,,20,
    """

  with_tool(() => {
    write_file("field.csv", survey_of(cells))
    lines = run_command("--survey field.csv --classes 3 --min-area 1 --csv").stdout.lines()
    classes = [lines[8], lines[11]].map(line => line.split(',').get(3) else panic("no class"))
    expect lines[8].ends_with(",34.00,11.50,") and lines[11].ends_with(",34.00,11.50,")
    expect classes[0] == classes[1]
  })
}

test "an even slope whose classes have one sum is numbered by its nitrogen" with scenarios {
  blanks = List.filled_by(18, at => "{at + 2},1,,,").join(" ")
  expected = """
    Field: 20 x 1, 20 cells
    Measured cells: nitrogen 2, phosphorus 2, potassium 0
    Fertility classes: 4 (class 1 is the poorest)
    Minimum zone area: 1 cell
    Zones: 4 before merging, 4 after

    Zone map
    A A A A A A|B B B|C C C C|D D D D D D D

    Zones (area in cells, mean nutrients in mg/kg)
    Map  Zone  Area  Class  Nitrogen  Phosphorus  Potassium
    A       1     6      1     10.77       39.23          -
    B       2     3      2     15.17       34.83          -
    C       3     4      3     22.00       28.00          -
    D       4     7      4     28.84       21.16          -

    Merges
    None.

    """

  file = survey_of("1,1,10,40, {blanks} 20,1,30,20,")
  expect_survey(file, "--min-area 1", CommandResult { stdout: expected })
}

test "classes with one sum and one nitrogen are numbered by their phosphorus" with scenarios {
  cells = """
    1,1,30,10,100 2,1,10,30,100 3,1,10,10,300 4,1,10,17,230
    1,2,30,10,100 2,2,10,30,100 3,2,10,10,300 4,2,10,17,230
    """

  expected = """
    Field: 4 x 2, 8 cells
    Measured cells: nitrogen 8, phosphorus 8, potassium 8
    Fertility classes: 4 (class 1 is the poorest)
    Minimum zone area: 2 cells
    Zones: 4 before merging, 4 after

    Zone map
    A|B|C|D
    A|B|C|D

    Zones (area in cells, mean nutrients in mg/kg)
    Map  Zone  Area  Class  Nitrogen  Phosphorus  Potassium
    A       1     2      4     30.00       10.00     100.00
    B       2     2      3     10.00       30.00     100.00
    C       3     2      1     10.00       10.00     300.00
    D       4     2      2     10.00       17.00     230.00

    Merges
    None.

    """

  expect_survey(survey_of(cells), "--min-area 2", CommandResult { stdout: expected })
}
