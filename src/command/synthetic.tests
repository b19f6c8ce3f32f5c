// The report and the export of a synthetic field.
import server/scenarios { CommandResult, run_command }
import /src/main { with_tool }

test "with no options, it zones the default field" with scenarios {
  expected = """
    Field: 36 x 18, 648 cells
    Fertility classes: 4 (class 1 is the poorest)
    Minimum zone area: 25 cells
    Zones: 10 before merging, 7 after

    Zone map
    A|B B B B B B B B|C C C C C C C C C C C C C C C C C|D D D D D D D D D D
    A A A|B B B B B B|C C C C C C C C C C C C C C C C C|D D D D D D D D D D
    A A A|B B B B B B|C C C C C C C C C C C C C C C C C|E|D D D D D D D D D
    A A A A|B B B B B|C C C C C C C C C C C C C C C C C|E E|D D D D D D D D
    A A A A|B B B B B|C C C C C C C C C C C C C C C C C|E E E|D D D D D|E|D
    A A A A|B B B B B B|C C C C C C C C C C C C C C C C C|E E E|D D D D|E|D
    A A A A|B B B B B B|C C C|F F F F F|C C C C C C C C C|E E E E E E E E E
    A A A A|B B B B B B B|F F F F F F F F F F F F F F F|C|E E E E E E E E E
    A A A A|B B B B B B B B|F F F F F F F F F F F F F F F|E E E E E E E E E
    A A A A|B B B B B B B B B|F F F F F F F F F F F F F F F|E E E E E E E E
    A A A|G G|B B B B B B B B|F F F F F F F F F F F F F F|E E E E E E E E E
    A A|G G G|B B B B B B B B|F F F F F F F F F F F F F F|E E E E E E E E E
    G G G G G|B B B B B B B B|F F F F F F F F F F F F F|E E E E E E E E E E
    G G G G G|B B B B B B B B|F F F F F F F F F F F F|E E E E E E E E E E E
    G G G G G|B B B B B B B B B B B|F F F F F F F F|E E E E E E E E E E E E
    G G G G G|B B B B B B B B B B B B B|F F F F F F|E E E E E E E E E E E E
    G G G G G G|B B B B B B B B B B B B|F F F F F|E E E E E E E E E E E E E
    G G G G G G|B B B B B B B B B B B|F F F F F F|E E E E E E E E E E E E E

    Zones (area in cells, mean nutrients in mg/kg)
    Map  Zone  Area  Class  Nitrogen  Phosphorus  Potassium
    A       1    40      2     31.63       40.02     132.67
    B       2   145      3     15.85       42.48     207.31
    C       3   115      2     33.32       43.30     125.55
    D       4    48      3     19.64       45.50     233.60
    E       6   135      4     34.32       41.58     233.36
    F       7   128      1     18.33       26.99     163.03
    G       9    37      1     27.95       19.33     206.55

    Merges
    1. Zone 10 (3 cells, under 25) into zone 6 (now 129 cells): only neighbor, 4 edges
    2. Zone 5 (6 cells, under 25) into zone 4 (now 48 cells): longest border, 4 edges (next is zone 6 with 3)
    3. Zone 8 (6 cells, under 25) into zone 6 (now 135 cells): longest border, 6 edges (next is zone 3 with 2)

    """

  with_tool(() => { expect run_command("") == CommandResult { stdout: expected } })
}

test "flat layers give one zone, with each nutrient in its own column" with scenarios {
  expected = """
    Field: 3 x 2, 6 cells
    Fertility classes: 1 (class 1 is the poorest)
    Minimum zone area: 25 cells (the whole field is smaller, so it's one zone)
    Zones: 1 before merging, 1 after

    Zone map
    A A A
    A A A

    Zones (area in cells, mean nutrients in mg/kg)
    Map  Zone  Area  Class  Nitrogen  Phosphorus  Potassium
    A       1     6      1     12.50       30.00     200.00

    Merges
    None.

    """

  with_tool(() => {
    layers = "--nitrogen 12.5:12.5 --phosphorus 30:30 --potassium 200:200:5"
    expect run_command("--width 3 --height 2 {layers}") == CommandResult { stdout: expected }
  })
}

// These are the means that the first version printed. If they change, every seed that a user has
// saved gives another map.
test "a saved seed still gives its field" with scenarios {
  saved = [
    ("0", "37.86       29.98     272.99"),
    ("257", "35.90       35.33     126.37"),
    ("4294967297", "18.16       43.58     238.33"),
    ("18446744073709551615", "20.68       44.45     232.47"),
  ]

  with_tool(() => {
    for (seed, means) in saved {
      result = run_command("--seed {seed} --width 4 --height 3 --classes 1")
      expect result.stdout.contains("  {means}\n")
    }
  })
}

test "a synthetic field is exported" with scenarios {
  expected = """
    column,row,zone,class,nitrogen,phosphorus,potassium
    1,1,3,1,20.92,29.09,163.14
    2,1,3,1,10.28,28.05,162.12
    3,1,3,1,36.17,26.94,160.08
    4,1,3,1,19.74,27.14,158.77
    1,2,3,1,34.15,25.96,157.38
    2,2,3,1,35.78,26.14,155.93
    3,2,3,1,34.42,26.04,155.15
    4,2,3,1,38.98,26.45,154.79

    """

  options = "--seed 3 --width 4 --height 2 --nitrogen 5:45:3 --classes 3 --min-area 3 --csv"
  with_tool(() => {
    expect run_command(options) == CommandResult { stdout: expected }
  })
}
