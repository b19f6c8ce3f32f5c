// Runs the examples in README.md.
import server/scenarios { CommandResult, run_command, write_file }
import /src/main { with_tool }

const readme: Str = embed "../../README.md"

test "README.md's example prints just what it shows" with scenarios {
  (_, some(example)) = readme.cut_text("$ tmp/main ") else panic("README.md has no example")
  (arguments, some(rest)) = example.cut('\n') else panic("the example has no output")
  (shown, _) = rest.cut_text("```")
  with_tool(() => {
    expect run_command(arguments) == CommandResult { stdout: shown }
  })
}

test "README.md's survey prints just what it shows" with scenarios {
  (_, some(rest)) = readme.cut_text("$ cat field.csv\n") else panic("README.md has no survey")
  (example, _) = rest.cut_text("```")
  [file, report, export] =
    example.split_text("$ tmp/main ").map(part => "{part}") else panic("it should be run twice")
  with_tool(() => {
    write_file("field.csv", file)
    for run in [report, export] {
      (arguments, some(shown)) = run.cut('\n') else panic("the example has no output")
      expect run_command(arguments) == CommandResult { stdout: shown }
    }
  })
}
