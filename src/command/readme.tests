// Runs the examples in README.md.
import server/scenarios { CommandResult, run_command, write_file }
import /src/main { with_tool }

const readme: Str = embed "../../README.md"

// The text after the first `start`, up to the next `end`.
fn between(text: Str, start: Str, end: Str) -> Text {
  (_, some(rest)) = text.cut_text(start) else panic("README.md has no {start}")
  rest.cut_text(end).0
}

// Each command's arguments, and the output that's shown below it.
fn examples() -> List<(Text, Text)> {
  readme.split_text("\ntmp/main ")
    .list()[1..]
    .map(rest => { ("{rest.cut('\n').0}", between(rest, "```\n```\n", "```")) })
}

fn write_survey() {
  write_file("tmp/field.csv", between(readme, "tmp/field.csv <<END\n", "END\n"))
}

test "README.md's examples print just what it shows" with scenarios {
  expect examples().size == 3
  (arguments, shown) = examples()[each(0..3)]
  with_tool(() => {
    write_survey()
    expect run_command(arguments) == CommandResult { stdout: shown }
  })
}

test "README.md's moves end its first report as it shows" with scenarios {
  moves = between(readme, "With\n`", "`")
  shown = between(readme, "report ends with:\n\n```\n", "```")
  with_tool(() => {
    write_survey()
    expect run_command("{examples()[0].0} {moves}").stdout.ends_with("\n\n{shown}")
  })
}

test "with README.md's seed, a zone of class 1 is richer than one of class 2" with scenarios {
  rows = """
    B       5   155      2     23.16       43.23     147.59
    C       7    72      1     34.76       44.07     179.95
    """

  with_tool(() => { expect run_command("--seed 531").stdout.contains(rows) })
}
