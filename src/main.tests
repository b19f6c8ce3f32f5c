// These tests run the real main on a simulated machine.
import server/scenarios { CommandResult, run_command }

fn with_tool(scene: fn()) { scenarios.run(main, autostart: false, scene) }

test "flat layers give one zone, with each nutrient in its own column" with scenarios {
  expected = """
    Field: 3 x 2, 6 cells
    Fertility classes: 1 (class 1 is the poorest)
    Minimum zone area: 25 cells (the whole field is smaller, so it's one zone)
    Zones: 1 before merging, 1 after

    Zone map
    A A A
    A A A

    Zones (area in cells, mean nutrients in mg/kg)
    Map  Zone  Area  Class  Nitrogen  Phosphorus  Potassium
    A       1     6      1     12.50       30.00     200.00

    Merges
    None.

    """

  with_tool(() => {
    layers = "--nitrogen 12.5:12.5 --phosphorus 30:30 --potassium 200:200:5"
    expect run_command("--width 3 --height 2 {layers}") == CommandResult { stdout: expected }
  })
}

test "the same options give the same report, and each option changes it" with scenarios {
  with_tool(() => {
    usual = run_command("").stdout
    expect run_command("").stdout == usual
    expect run_command("--classes 3").stdout.contains("Fertility classes: 3 ")
    for option in [
      "--seed 2",
      "--min-area 60",
      "--nitrogen 5:45:9",
      "--phosphorus 8:60:9",
      "--potassium 80:300:9",
    ] {
      result = run_command(option)
      expect result.exit_code == 0 and result.stdout != usual
    }
  })
}

test "a bad option is refused by name" with scenarios {
  layer_rule = "must be LOW:HIGH[:PATCH], with 0 <= LOW <= HIGH <= 1000000 and a whole PATCH from 1"
  refusals: List<(Str, Text)> = [
    ("--width 0", "--width must be at least 1"),
    ("--height -2", "--height must be at least 1"),
    ("--classes 0", "--classes must be at least 1"),
    ("--min-area 0", "--min-area must be at least 1"),
    ("--seed -1", "--seed is out of range"),
    ("--nitrogen 9:1", "--nitrogen {layer_rule}"),
    ("--width 9999999999 --height 9999999999", "--width times --height is too many cells"),
  ]

  with_tool(() => {
    for (arguments, message) in refusals {
      expect run_command(arguments)
        == CommandResult { exit_code: 2, stderr: "soil-zones: {message} (see --help)\n" }
    }
  })
}
