// Runs the real main on a simulated machine. This has the tests of lost output, and the helpers for
// those in command/, which has a file for each other subject.
import server/scenarios { CommandResult, run_command, start_command, write_file }
import ./survey_text { survey_of }

pub fn with_tool(scene: fn()) { scenarios.run(main, autostart: false, scene) }

pub fn expect_survey(file: Str, options: Str, expected: CommandResult) {
  with_tool(() => {
    write_file("field.csv", file)
    expect run_command("--survey field.csv {options}") == expected
  })
}

pub fn refusal(message: Str) -> CommandResult {
  CommandResult { exit_code: 2, stderr: "soil-zones: {message}\n" }
}

// What a run that succeeds prints, with these warnings.
pub fn warned(stdout: Str, warnings: [Text]) -> CommandResult {
  CommandResult { stdout, stderr: warnings.map(each => "soil-zones: warning: {each}\n").join("") }
}

pub fn wild_warning(nutrient: Str, level: Str, cell: Str, median: Str) -> Text {
  "{nutrient} of {level} at {cell} is more than four times the median of {median}"
}

test "a report that can't be written exits with 1, and says so" with scenarios {
  with_tool(() => {
    tool = start_command("--width 3 --height 2")
    tool.close_output()
    expect tool.wait_for_exit(1s) == 1
    expect tool.stderr()
      == "soil-zones: the output is incomplete: \"standard output\": it's closed\n"
  })
}

test "a report that's cut short still gets its warnings, and exits with 1" with scenarios {
  with_tool(() => {
    write_file("field.csv", survey_of("1,1,1,, 2,1,1,, 3,1,9,,"))
    tool = start_command("--survey field.csv")
    tool.close_output()
    expect tool.wait_for_exit(1s) == 1
    expect tool.stderr().ends_with("{wild_warning("nitrogen", "9", "column 3, row 1", "1")}\n")
  })
}
