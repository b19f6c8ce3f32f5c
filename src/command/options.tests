// The command line: its defaults, and what it refuses.
import server/scenarios { CommandResult, run_command, write_file }
import /src/main { expect_survey, refusal, with_tool }
import /src/survey_text { survey_of }

test "an option that's left out has the default that README.md gives" with scenarios {
  spelled_out = [
    "--seed 1 --width 36 --height 18 --classes 4 --min-area 25",
    "--nitrogen 5:45:20 --phosphorus 8:60:20 --potassium 80:300:20",
  ]

  with_tool(() => {
    result = run_command("")
    expect result.exit_code == 0 and result == run_command(spelled_out.join(" "))
  })
}

test "the same options give the same report, and each option changes it" with scenarios {
  with_tool(() => {
    usual = run_command("").stdout
    expect run_command("").stdout == usual
    expect run_command("--classes 3").stdout.contains("Fertility classes: 3 ")
    for option in [
      "--seed 2",
      "--min-area 60",
      "--nitrogen 5:45:9",
      "--phosphorus 8:60:9",
      "--potassium 80:300:9",
    ] {
      result = run_command(option)
      expect result.exit_code == 0 and result.stdout != usual
    }
  })
}

test "a bad option is refused by name" with scenarios {
  layer_rule = "must be LOW:HIGH[:PATCH], with 0 <= LOW <= HIGH <= 1000000 and a whole PATCH from 1"
  refusals: List<(Str, Text)> = [
    ("--width 0", "--width must be at least 1"),
    ("--height -2", "--height must be at least 1"),
    ("--classes 0", "--classes must be at least 1"),
    ("--min-area 0", "--min-area must be at least 1"),
    ("--seed -1", "--seed is out of range"),
    ("--nitrogen 9:1", "--nitrogen {layer_rule}"),
    ("--width 9999999999 --height 9999999999", "--width times --height is too many cells"),
  ]

  with_tool(() => {
    for (arguments, message) in refusals {
      expect run_command(arguments)
        == CommandResult { exit_code: 2, stderr: "soil-zones: {message} (see --help)\n" }
    }
  })
}

test "a synthetic field's option is refused with a survey, even at its default" with scenarios {
  (option, value) = each(
    ("--seed", "1"),
    ("--width", "36"),
    ("--height", "18"),
    ("--nitrogen", "5:45"),
    ("--phosphorus", "8:60"),
    ("--potassium", "80:300"),
  )

  expect_survey(
    survey_of("1,1,10,12,100"),
    "{option} {value}",
    refusal("{option} can't be used with --survey (see --help)"),
  )
}

test "any other option may be repeated, and its last value is used" with scenarios {
  twice = "--seed 2 --seed 3 --width 9 --width 4 --classes 1 --classes 2 --csv --csv"
  with_tool(() => {
    result = run_command(twice)
    expect result.exit_code == 0 and result == run_command("--seed 3 --width 4 --classes 2 --csv")
  })
}

test "a second survey is refused, even if it's the same one" with scenarios {
  rest = each(
    "--survey south.csv",
    "--csv --survey=south.csv",
    "--survey north.csv",
    "--survey lost.csv --survey south.csv",
  )

  with_tool(() => {
    write_file("north.csv", survey_of("1,1,10,20,170"))
    write_file("south.csv", survey_of("1,2,30,25,190"))
    expect run_command("--survey north.csv {rest}")
      == refusal("--survey can't be given more than once (see --help)")
  })
}

table Argument | words: Str            | is_survey: Bool {
  spaced       | "--survey north.csv"  | true
  joined       | "--survey=south.csv"  | true
  lookalike    | "--survey=--survey=x" | true
  classes      | "--classes 2"         | false
  min_area     | "--min-area=1"        | false
  csv          | "--csv"               | false
}

type Arguments = List<Argument> where it.size <= 6

test "a command line is refused just if it names several surveys" (arguments: Arguments)
    with scenarios {
  with_tool(() => {
    for name in ["north.csv", "south.csv", "--survey=x"] {
      write_file(name, survey_of("1,1,10,20,170"))
    }

    result = run_command(arguments.map(argument => argument.words).join(" "))
    if arguments.count(argument => argument.is_survey) > 1 {
      expect result == refusal("--survey can't be given more than once (see --help)")
    } else {
      expect result.exit_code == 0
    }
  })
}
