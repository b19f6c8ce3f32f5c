// These tests run the real main on a simulated machine.
import server/scenarios { CommandResult, run_command, start_command }

fn with_tool(scene: fn()) { scenarios.run(main, autostart: false, scene) }

test "flat layers give one zone, with each nutrient in its own column" with scenarios {
  expected = """
    Field: 3 x 2, 6 cells
    Fertility classes: 1 (class 1 is the poorest)
    Minimum zone area: 25 cells (the whole field is smaller, so it's one zone)
    Zones: 1 before merging, 1 after

    Zone map
    A A A
    A A A

    Zones (area in cells, mean nutrients in mg/kg)
    Map  Zone  Area  Class  Nitrogen  Phosphorus  Potassium
    A       1     6      1     12.50       30.00     200.00

    Merges
    None.

    """

  with_tool(() => {
    layers = "--nitrogen 12.5:12.5 --phosphorus 30:30 --potassium 200:200:5"
    expect run_command("--width 3 --height 2 {layers}") == CommandResult { stdout: expected }
  })
}

const readme: Str = embed "../README.md"

test "README.md's example prints just what it shows" with scenarios {
  (_, some(example)) = readme.cut_text("$ tmp/main ") else panic("README.md has no example")
  (arguments, some(rest)) = example.cut('\n') else panic("the example has no output")
  (shown, _) = rest.cut_text("```")
  with_tool(() => {
    expect run_command(arguments) == CommandResult { stdout: shown }
  })
}

// These are the means that the first version printed. If they change, every seed that a user has
// saved gives another map.
test "a saved seed still gives its field" with scenarios {
  saved = [
    ("0", "37.86       29.98     272.99"),
    ("257", "35.90       35.33     126.37"),
    ("4294967297", "18.16       43.58     238.33"),
    ("18446744073709551615", "20.68       44.45     232.47"),
  ]

  with_tool(() => {
    for (seed, means) in saved {
      result = run_command("--seed {seed} --width 4 --height 3 --classes 1")
      expect result.stdout.contains("  {means}\n")
    }
  })
}

test "an option that's left out has the default that README.md gives" with scenarios {
  spelled_out = [
    "--seed 1 --width 36 --height 18 --classes 4 --min-area 25",
    "--nitrogen 5:45:20 --phosphorus 8:60:20 --potassium 80:300:20",
  ]

  with_tool(() => {
    result = run_command("")
    expect result.exit_code == 0 and result == run_command(spelled_out.join(" "))
  })
}

test "the same options give the same report, and each option changes it" with scenarios {
  with_tool(() => {
    usual = run_command("").stdout
    expect run_command("").stdout == usual
    expect run_command("--classes 3").stdout.contains("Fertility classes: 3 ")
    for option in [
      "--seed 2",
      "--min-area 60",
      "--nitrogen 5:45:9",
      "--phosphorus 8:60:9",
      "--potassium 80:300:9",
    ] {
      result = run_command(option)
      expect result.exit_code == 0 and result.stdout != usual
    }
  })
}

test "a bad option is refused by name" with scenarios {
  layer_rule = "must be LOW:HIGH[:PATCH], with 0 <= LOW <= HIGH <= 1000000 and a whole PATCH from 1"
  refusals: List<(Str, Text)> = [
    ("--width 0", "--width must be at least 1"),
    ("--height -2", "--height must be at least 1"),
    ("--classes 0", "--classes must be at least 1"),
    ("--min-area 0", "--min-area must be at least 1"),
    ("--seed -1", "--seed is out of range"),
    ("--nitrogen 9:1", "--nitrogen {layer_rule}"),
    ("--width 9999999999 --height 9999999999", "--width times --height is too many cells"),
  ]

  with_tool(() => {
    for (arguments, message) in refusals {
      expect run_command(arguments)
        == CommandResult { exit_code: 2, stderr: "soil-zones: {message} (see --help)\n" }
    }
  })
}

test "a report that can't be written exits with 1, and says so" with scenarios {
  with_tool(() => {
    tool = start_command("--width 3 --height 2")
    tool.close_output()
    expect tool.wait_for_exit(1s) == 1
    expect tool.stderr()
      == "soil-zones: the output is incomplete: \"standard output\": it's closed\n"
  })
}
