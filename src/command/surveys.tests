// The report and the export of a survey, and the surveys that are refused.
import random
import server/scenarios { CommandResult, run_command }
import /src/main { expect_survey, refusal, with_tool }
import /src/survey_text { header, survey_of }

test "a survey with a pond and an outline" with scenarios {
  cells = """
    1,1,10,12,100 2,1,10,12,100 3,1,10,12,100 4,1,40,52,260 5,1,40,52,260
    1,2,10,12,100 4,2,21,30,190 5,2,40,52,260 6,2,40,52,260
    1,3,10,12,100 2,3,10,12,100 3,3,21,30,190 4,3,21,30,190 5,3,40,52,260 6,3,40,52,260
    2,4,10,12,100 3,4,10,12,100 4,4,10,12,100 5,4,40,52,260 6,4,40,52,260
    """

  expected = """
    Field: 6 x 4, 20 cells
    Measured cells: nitrogen 20, phosphorus 20, potassium 20
    Fertility classes: 3 (class 1 is the poorest)
    Minimum zone area: 4 cells
    Zones: 3 before merging, 2 after

    Zone map
    A A A|B B .
    A . . A|B B
    A A A A|B B
    . A A A|B B

    Zones (area in cells, mean nutrients in mg/kg)
    Map  Zone  Area  Class  Nitrogen  Phosphorus  Potassium
    A       1    12      1     12.75       16.50     122.50
    B       2     8      3     40.00       52.00     260.00

    Merges
    1. Zone 3 (3 cells, under 4) into zone 1 (now 12 cells): longest border, 3 edges (tied with zone 2; lowest number wins)

    """

  expect_survey(survey_of(cells), "--classes 3 --min-area 4", CommandResult { stdout: expected })
}

test "a survey in two pieces" with scenarios {
  cells = """
    1,1,10,12,100 2,1,10,12,100 3,1,10,12,100
    1,2,10,12,100 2,2,40,52,260 3,2,10,12,100
    4,3,40,52,260 5,3,40,52,260 6,3,10,12,100
    4,4,40,52,260 5,4,40,52,260 6,4,40,52,260
    """

  expected = """
    Field: 6 x 4, 12 cells
    Measured cells: nitrogen 12, phosphorus 12, potassium 12
    Fertility classes: 2 (class 1 is the poorest)
    Minimum zone area: 6 cells
    Zones: 4 before merging, 2 after

    Zone map
    A A A . . .
    A A A . . .
    . . . B B B
    . . . B B B

    Zones (area in cells, mean nutrients in mg/kg)
    Map  Zone  Area  Class  Nitrogen  Phosphorus  Potassium
    A       1     6      1     15.00       18.67     126.67
    B       3     6      2     35.00       45.33     233.33

    Merges
    1. Zone 2 (1 cell, under 6) into zone 1 (now 6 cells): only neighbor, 3 edges
    2. Zone 4 (1 cell, under 6) into zone 3 (now 6 cells): only neighbor, 2 edges

    """

  expect_survey(survey_of(cells), "--classes 2 --min-area 6", CommandResult { stdout: expected })
}

test "a survey that's under the last minimum area given is one zone" with scenarios {
  cells = """
    2,1,10,12,100 3,1,10,12,100 4,1,38,45,270
    1,2,10,12,100 2,2,10,12,100 3,2,38,45,270 4,2,38,45,270
    """

  expected = """
    Field: 4 x 2, 7 cells
    Measured cells: nitrogen 7, phosphorus 7, potassium 7
    Fertility classes: 2 (class 1 is the poorest)
    Minimum zone area: 9 cells (the whole field is smaller, so it's one zone)
    Zones: 2 before merging, 1 after

    Zone map
    . A A A
    A A A A

    Zones (area in cells, mean nutrients in mg/kg)
    Map  Zone  Area  Class  Nitrogen  Phosphorus  Potassium
    A       1     7      1     22.00       26.14     172.86

    Merges
    1. Zone 2 (3 cells, under 9) into zone 1 (now 7 cells): only neighbor, 3 edges

    """

  expect_survey(survey_of(cells), "--min-area 1 --min-area 9", CommandResult { stdout: expected })
}

test "a merge names every zone that tied for its border" with scenarios {
  cells = """
    1,1,10,12,100 2,1,10,12,100 3,1,10,12,100
    1,2,18,21,150 2,2,38,45,270 3,2,25,33,190
    1,3,18,21,150 2,3,31,40,230 3,3,25,33,190
    1,4,31,40,230 2,4,31,40,230 3,4,31,40,230
    """

  expected = """
    Field: 3 x 4, 12 cells
    Measured cells: nitrogen 12, phosphorus 12, potassium 12
    Fertility classes: 5 (class 1 is the poorest)
    Minimum zone area: 2 cells
    Zones: 5 before merging, 4 after

    Zone map
    A A A
    B|A|C
    B|D|C
    D D D

    Zones (area in cells, mean nutrients in mg/kg)
    Map  Zone  Area  Class  Nitrogen  Phosphorus  Potassium
    A       1     4      1     17.00       20.25     142.50
    B       2     2      2     18.00       21.00     150.00
    C       4     2      3     25.00       33.00     190.00
    D       5     4      4     31.00       40.00     230.00

    Merges
    1. Zone 3 (1 cell, under 2) into zone 1 (now 4 cells): longest border, 1 edge (tied with zones 2, 4, 5; lowest number wins)

    """

  expect_survey(survey_of(cells), "--classes 5 --min-area 2", CommandResult { stdout: expected })
}

test "a survey with 53 zones gets labels of two letters, and two dots for its pond" with scenarios {
  top = """
    Field: 9 x 6, 53 cells
    Measured cells: nitrogen 53, phosphorus 53, potassium 53
    Fertility classes: 2 (class 1 is the poorest)
    Minimum zone area: 1 cell
    Zones: 53 before merging, 53 after

    Zone map
    AA|AB|AC|AD|AE|AF|AG|AH|AI
    AJ|AK|AL|AM|AN|AO|AP|AQ|AR
    AS|AT|AU|AV .. AW|AX|AY|AZ
    Aa|Ab|Ac|Ad|Ae|Af|Ag|Ah|Ai
    Aj|Ak|Al|Am|An|Ao|Ap|Aq|Ar
    As|At|Au|Av|Aw|Ax|Ay|Az|BA

    Zones (area in cells, mean nutrients in mg/kg)
    Map  Zone  Area  Class  Nitrogen  Phosphorus  Potassium
    """

  letters = "ABCDEFGHIJKLMNOPQRSTUVWXYZabcdefghijklmnopqrstuvwxyz"
  labels = letters.bytes.map(letter => "A{Char(letter)}") + ["BA"]

  // The field is a checkerboard of two mixes.
  var cells = List<Text>(), table = ""
  for row in 1..=6 {
    for column in 1..=9 {
      if (column, row) == (5, 3) { continue }
      is_poor = (column + row) % 2 == 0
      table += labels[cells.size]
        + "{cells.size + 1}".pad_start(7)
        + if is_poor {
          "     1      1     10.00       12.00     100.00\n"
        } else {
          "     1      2     38.00       45.00     270.00\n"
        }

      cells.push("{column},{row},{if is_poor { "10,12,100" } else { "38,45,270" }}")
    }
  }

  expected = "{top}\n{table}\nMerges\nNone.\n"
  expect_survey(survey_of(cells.join(" ")), "--min-area 1", CommandResult { stdout: expected })
}

test "a survey from a spreadsheet, with no nitrogen and one level of potassium" with scenarios {
  file = "\u{feff}Sample,Row,Column,Potassium,Phosphorus,Nitrogen\r\n"
    + "\"S2, by the gate\",2,5,150.1, 47 ,\r\n"
    + ",1,2,,,\r\n,1,3,,,\r\n,1,4,,,\r\n,1,5,,,\r\n,2,1,,,\r\n,2,2,,,\r\n,2,3,,,\r\n"
    + "S3,2,4,150.1,40,\r\nS1,1,1,150.1,11.5,\r\n,,,,,\r\n\r\n"

  expected = """
    Field: 5 x 2, 10 cells
    Measured cells: nitrogen 0, phosphorus 3, potassium 3
    Fertility classes: 2 (class 1 is the poorest)
    Minimum zone area: 3 cells
    Zones: 2 before merging, 2 after

    Zone map
    A A|B B B
    A A|B B B

    Zones (area in cells, mean nutrients in mg/kg)
    Map  Zone  Area  Class  Nitrogen  Phosphorus  Potassium
    A       1     4      1         -       17.64     150.10
    B       2     6      2         -       40.30     150.10

    Merges
    None.

    """

  expect_survey(file, "--classes 2 --min-area 3", CommandResult { stdout: expected })
}

test "a survey with blanks and no potassium is reported and exported" with scenarios {
  report = """
    Field: 4 x 2, 7 cells
    Measured cells: nitrogen 2, phosphorus 3, potassium 0
    Fertility classes: 2 (class 1 is the poorest)
    Minimum zone area: 3 cells
    Zones: 2 before merging, 2 after

    Zone map
    A A|B B
    A . B B

    Zones (area in cells, mean nutrients in mg/kg)
    Map  Zone  Area  Class  Nitrogen  Phosphorus  Potassium
    A       1     3      1     12.91       18.16          -
    B       2     4      2     35.68       47.52          -

    Merges
    None.

    """

  export = """
    column,row,zone,class,nitrogen,phosphorus,potassium
    1,1,1,1,10.00,12.00,
    2,1,1,1,16.00,23.86,
    3,1,2,2,34.00,45.14,
    4,1,2,2,40.00,52.00,
    1,2,1,1,12.73,18.61,
    3,2,2,2,31.43,44.94,
    4,2,2,2,37.27,48.00,

    """

  file = survey_of("1,1,10,12, 2,1,,, 3,1,,, 4,1,40,52, 1,2,,, 3,2,,, 4,2,,48,")
  (option, expected) = each(("", report), ("--csv", export))
  expect_survey(file, "--classes 2 --min-area 3 {option}", CommandResult { stdout: expected })
}

test "a survey with blanks is exported, in whatever order it lists its cells" with scenarios {
  cells = """
    1,1,10,20,100 2,1,,, 3,1,16,, 4,1,,, 5,1,43,50,
    1,2,,, 2,2,,, 3,2,,, 4,2,,, 5,2,,,
    1,3,12,, 2,3,,, 3,3,29,, 4,3,,,
    1,4,,, 2,4,,, 3,4,37,,240
    """

  expected = """
    column,row,zone,class,nitrogen,phosphorus,potassium
    1,1,1,1,10.00,20.00,100.00
    2,1,1,1,14.25,23.00,112.73
    3,1,1,1,16.00,35.00,143.08
    4,1,2,2,28.52,47.00,166.32
    5,1,2,2,43.00,50.00,177.24
    1,2,1,1,12.92,21.67,115.56
    2,2,1,1,16.75,25.00,140.00
    3,2,2,2,23.60,35.00,177.78
    4,2,2,2,30.24,45.00,193.33
    5,2,2,2,37.13,48.33,195.20
    1,3,1,1,12.00,25.00,162.22
    2,3,2,2,22.31,28.33,200.00
    3,3,2,2,29.00,35.00,224.44
    4,3,2,2,31.21,41.67,221.33
    1,4,2,2,18.04,27.94,196.92
    2,4,2,2,27.32,30.71,227.27
    3,4,2,2,37.00,35.00,240.00

    """

  var shuffled = cells.words().list(), rng = random.new(1)
  rng.shuffle(edit shuffled)
  file = each(survey_of(cells), survey_of(shuffled.join(" ")))
  expect_survey(file, "--classes 2 --min-area 3 --csv", CommandResult { stdout: expected })
}

test "a survey with a small piece is refused" with scenarios {
  cells = """
    1,1,10,12,100 2,1,10,12,100 3,1,10,12,100
    1,2,10,12,100 2,2,10,12,100 3,2,40,52,260
    4,3,40,52,260 5,3,40,52,260
    """

  message = """
    the field is in several pieces, and each needs at least 3 cells:
      the piece at column 4, row 3 has 2 cells
    """

  expect_survey(survey_of(cells), "--classes 2 --min-area 3", refusal(message))
}

test "a survey that repeats a cell is refused by its line" with scenarios {
  file = "{header}\n1,1,10,12,100\n\n2,1,21,30,190\n1,1,,,\n"
  expect_survey(file, "--min-area 1", refusal("line 5: column 1, row 1 is already listed"))
}

test "a survey with no measured level is refused" with scenarios {
  expect_survey(survey_of(each("", "1,1,,,")), "", refusal("the survey has no measured level"))
}

test "a survey that can't be read is refused" with scenarios {
  with_tool(() => {
    expect run_command("--survey lost.csv")
      == refusal(`can't read the survey: "lost.csv": no such file or folder`)
  })
}
