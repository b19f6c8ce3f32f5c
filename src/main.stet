// The command: reads the options, makes a synthetic field and prints its plan.
import cli
import io
import ./fertility { ClassCount }
import ./grid { Grid, Length }
import ./plan
import ./report
import ./soil { Layer, Layers }

type MinArea = Int where it >= 1

// Splits a synthetic field into management zones that a spreader can follow. A LAYER is
// LOW:HIGH or LOW:HIGH:PATCH: a range in mg/kg, and about how many cells apart its peaks are.
data Options {
  seed: u64 = 1,                                        // which field to make
  width: Length = 36,                                   // the field's width in cells
  height: Length = 18,                                  // the field's height in cells
  nitrogen: Layer = Layer { low: 5.0, high: 45.0 },     // the nitrogen layer
  phosphorus: Layer = Layer { low: 8.0, high: 60.0 },   // the phosphorus layer
  potassium: Layer = Layer { low: 80.0, high: 300.0 },  // the potassium layer
  classes: ClassCount = 4,                              // the number of fertility classes
  min_area: MinArea = 25,                               // the minimum zone area in cells
}

Options is cli.Cli {
  nitrogen as "--nitrogen LAYER",
  phosphorus as "--phosphorus LAYER",
  potassium as "--potassium LAYER"
}

fn Options.layers(self) -> Layers {
  Layers { nitrogen: @nitrogen, phosphorus: @phosphorus, potassium: @potassium }
}

// The report for some options. A claim can only call code that always gives the same answer, so
// this depends on nothing else.
spec fn Options.is_reported_by(self, text: [u8]) -> Bool {
  grid = Grid.of(@width, @height) else return false
  layers = Layers { nitrogen: @nitrogen, phosphorus: @phosphorus, potassium: @potassium }
  mixes = soil.generate(grid, @seed, layers)
  plan.delineate(grid, mixes, @classes, @min_area) returns zoned
    and text == report.render(zoned, :synthetic).bytes
}

fn main() -> u8 {
  // What's printed is the report for the options that were given, and it's printed once.
  claim before io.write_stdout(text) {
    any cli.read<Options>(_, _, _, _, _) returned options { options.is_reported_by(text) }
  }

  claim io.write_stdout.calls.size <= 1
  claim never uses Console except [cli.read, cli.report, io.write_stdout]

  // Every field that can be counted gets its report, and a report that's lost is never a success.
  claim cli.read<Options> called
  claim after cli.read<Options>(_, _, _, _, _) returned options {
    Grid.of(options.width, options.height) is none or io.write_stdout called
  }

  claim if io.write_stdout failed _ { result == 1 }

  options = cli.read<Options>("soil-zones") catch e { return cli.report(e) }
  grid = Grid.of(options.width, options.height)
    else return cli.report(cli.invalid("soil-zones", "--width times --height is too many cells"))

  mixes = soil.generate(grid, options.seed, options.layers())
  zoned = plan.delineate(grid, mixes, options.classes, options.min_area) catch e {
    io.print_error("soil-zones: {e}")
    return 2
  }

  text = report.render(zoned, :synthetic)
  io.write_stdout(text) catch e {
    return io.report(1, "soil-zones: the output is incomplete: {e}")
  }

  0
}
