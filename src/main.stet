// The command: reads the options, makes a synthetic field or reads a survey, and prints its plan.
import cli
import io
import ./export
import ./fertility { ClassCount }
import ./field { Field }
import ./grid { Grid, Length }
import ./moving { Move }
import ./plan
import ./report
import ./soil { Layer, Layers }
import ./survey_file
import ./warnings { Warnings }

const program: Literal = "soil-zones"

type MinArea = Int where it >= 1

// Splits a surveyed or synthetic field into management zones that a spreader can follow. A survey
// is CSV, with the header column,row,nitrogen,phosphorus,potassium. A LAYER is LOW:HIGH or
// LOW:HIGH:PATCH: a range in mg/kg, and about how many cells apart its peaks are.
data Options {
  survey: cli.File?,        // read the field from this soil survey
  seed: u64?,               // which field to make (1 by default)
  width: Length?,           // the field's width in cells (36 by default)
  height: Length?,          // the field's height in cells (18 by default)
  nitrogen: Layer?,         // the nitrogen layer (5:45:20 by default)
  phosphorus: Layer?,       // the phosphorus layer (8:60:20 by default)
  potassium: Layer?,        // the potassium layer (80:300:20 by default)
  classes: ClassCount = 4,  // the number of fertility classes
  min_area: MinArea = 25,   // the minimum zone area in cells
  moves: List<Move>,        // put that cell in that zone, after the last merge
  csv: Bool,                // print each cell's zone and levels as CSV, in place of the report
}
  where survey is none or seed is none, "--seed can't be used with --survey",
    survey is none or width is none, "--width can't be used with --survey",
    survey is none or height is none, "--height can't be used with --survey",
    survey is none or nitrogen is none, "--nitrogen can't be used with --survey",
    survey is none or phosphorus is none, "--phosphorus can't be used with --survey",
    survey is none or potassium is none, "--potassium can't be used with --survey"

Options is cli.Cli {
  survey as "--survey FILE",
  nitrogen as "--nitrogen LAYER",
  phosphorus as "--phosphorus LAYER",
  potassium as "--potassium LAYER",
  moves as "--move COLUMN,ROW:ZONE"
}

fn Options.synthetic_field(self) -> Field {
  grid = Grid.of(@width else 36, @height else 18)
    else fail cli.invalid(program, "--width times --height is too many cells")
  layers = Layers {
    nitrogen: @nitrogen else Layer { low: 5.0, high: 45.0 },
    phosphorus: @phosphorus else Layer { low: 8.0, high: 60.0 },
    potassium: @potassium else Layer { low: 80.0, high: 300.0 },
  }

  Field.synthetic(grid, @seed else 1, layers)
}

fn Options.output(self, take field: Field) -> Text {
  Field { grid, mixes, source } = take field
  zoned = plan.delineate(grid, mixes, @classes, @min_area).with_moves(@moves)
  if @csv { export.render(zoned, source) } else { report.render(zoned, source) }
}

// The output for some options, and the survey that they name. A claim can only call code that
// always gives the same answer, so this depends on nothing else.
//
// The defaults are written out again here and in main's claims, so that a slip in the code can't
// change what it's checked against.
spec fn Options.is_synthetic_output(self, text: [u8]) -> Bool {
  grid = Grid.of(@width else 36, @height else 18) else return false
  layers = Layers {
    nitrogen: @nitrogen else Layer { low: 5.0, high: 45.0 },
    phosphorus: @phosphorus else Layer { low: 8.0, high: 60.0 },
    potassium: @potassium else Layer { low: 80.0, high: 300.0 },
  }

  mixes = soil.generate(grid, @seed else 1, layers)
  @is_output_of(Field { grid, mixes, source: :synthetic }, text)
}

spec fn Options.is_survey_output(self, file: [u8], text: [u8]) -> Bool {
  survey_file.read(file) returns survey
    and Field.surveyed(survey.cells) is some(field)
    and @is_output_of(field, text)
}

spec fn Options.is_output_of(self, field: Field, text: [u8]) -> Bool {
  plan.delineate(field.grid, field.mixes, @classes, @min_area) returns merged
    and merged.with_moves(@moves) returns zoned
    and if @csv {
      text == export.render(zoned, field.source).bytes
    } else {
      text == report.render(zoned, field.source).bytes
    }
}

fn read_options() -> Options {
  options = cli.read<Options>(program)
  if options.survey is not none and survey_count() > 1 {
    fail cli.invalid(program, "--survey can't be given more than once")
  }

  options
}

// `cli.read` keeps just the last value of an option, and would call a List repeatable in `--help`.
// Once it has accepted the arguments, any that looks like this option is this option.
fn survey_count() -> Int {
  Env.args().count(argument => argument == "--survey" or argument.starts_with("--survey="))
}

// The field to zone, and what to warn of once its output has been printed.
data Input { field: Field, warnings: Warnings }

fn Options.input(self) -> Input {
  if @survey is some(name) { return read_survey(name.path()) }
  Input { field: @synthetic_field(), warnings: Warnings.empty() }
}

data BadSurvey { problem: Text }

fn read_survey(path: Path) -> Input {
  // The field is made from the file that was read, and nothing else.
  claim if succeeds {
    any io.read(_, _) returned file {
      survey_file.read(file) returns survey
        and Field.surveyed(survey.cells) is some(field)
        and identical(field, result.field)
    }
  }

  file = io.read(path) catch e { fail BadSurvey { problem: "can't read the survey: {e}" } }
  survey = survey_file.read(file) catch e { fail BadSurvey { problem: "{e}" } }
  warnings = Warnings.of(survey)
  field = Field.surveyed(survey.cells)
    else fail BadSurvey { problem: "the survey has no measured level" }
  Input { field, warnings }
}

fn refuse(reason: Str) -> u8 {
  io.print_error("{program}: {reason}")
  2
}

// Returns the exit code.
fn print_output(text: Str) -> u8 {
  io.write_stdout(text) catch e {
    return io.report(1, "{program}: the output is incomplete: {e}")
  }

  0
}

// There can be millions, so they're written all at once.
fn warn(warnings: Warnings) {
  // If this fails there's nowhere to say so, and it mustn't change the exit code.
  _ = Stderr.write(warnings.render("{program}: warning: "))
}

fn main() -> u8 {
  // What's printed is the output for the options that were given, and it's printed once.
  claim before io.write_stdout(text) {
    any cli.read<Options>(_, _, _, _, _) returned options {
      if options.survey is none {
        options.is_synthetic_output(text)
      } else {
        any io.read(_, _) returned file { options.is_survey_output(file, text) }
      }
    }
  }

  claim io.write_stdout.calls.size <= 1
  claim never uses Console except [cli.read, cli.report, io.write_stdout]

  // Every synthetic field that can be counted gets its output, unless a move is refused. A survey
  // gets it or is refused, and output that's lost is never a success.
  claim cli.read<Options> called
  claim after cli.read<Options>(_, _, _, _, _) returned options {
    options.survey is not none
      or Grid.of(options.width else 36, options.height else 18) is none
      or io.write_stdout called
      or (moving.make failed _ and result == 2)
  }

  claim io.read never called or io.write_stdout called or result == 2
  claim if io.write_stdout failed _ { result == 1 }

  // A refusal prints nothing.
  claim io.write_stdout never called or result != 2

  // Warnings only follow the output, so a refusal has none. Output that's written is a success,
  // whatever was warned of.
  claim before warn(_) { io.write_stdout called }
  claim if io.write_stdout returned _ { result == 0 }

  options = read_options() catch e { return cli.report(e) }
  Input { field, warnings } = options.input() catch e {
    return match e {
      cli.Error(error) => cli.report(error)
      BadSurvey(survey) => refuse(survey.problem)
    }
  }

  text = options.output(field) catch e { return refuse("{e}") }
  exit_code = print_output(text)

  // These come last, or a long map would scroll them out of sight.
  warn(warnings)
  exit_code
}
