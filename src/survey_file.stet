// Reads a soil survey's cells from CSV.
import csv
import unicode
import ./grid { Place }
import ./soil { Level, Nutrient, PerNutrient }
import ./survey { JoinedLines, Readings, Survey, max_side }

pub data BadLine { line: Size, problem: Text }

pub BadLine is Shown {
  fn text(self) -> Text { "line {@line}: {@problem}" }
}

// Fails at the first line that's wrong.
pub fn read(file: [u8]) -> Survey {
  // A spreadsheet may save notes in another encoding, and they're in columns that are ignored.
  text = csv.repair(file.utf8_lossy(), ',', csv.Leniency { trim_around_quotes: true })
  var lines = csv.reader(text, ',')
  if not next_with_values(edit lines) { fail BadLine { line: 1, problem: "there's no header" } }

  header = Header.read(lines)
  var cells = Map<Place, Readings>(), joined = List<JoinedLines>()
  record_if_joined(edit joined, lines)
  while next_with_values(edit lines) {
    (place, readings) = header.read_cell(lines)
    if cells.has(place) { fail bad_line(lines, "{place} is already listed") }
    cells[place] = readings
    record_if_joined(edit joined, lines)
  }

  Survey { cells, joined }
}

fn record_if_joined(edit joined: List<JoinedLines>, lines: csv.Reader) {
  breaks = lines.row.sum(value => value.bytes.count(byte => byte == '\n'))
  if breaks > 0 {
    joined.push(JoinedLines { first: lines.line, last: lines.line + breaks })
  }
}

fn bad_line(lines: csv.Reader, problem: Str) -> BadLine { BadLine { line: lines.line, problem } }

// Moves to the next line that has a value, and returns false if there's none.
fn next_with_values(edit lines: csv.Reader) -> Bool {
  loop {
    has_line = lines.next() catch e { fail BadLine { line: e.line, problem: "{e.kind.message()}" } }
    if not has_line { return false }
    if lines.row.any(value => not unicode.trim(value).is_empty()) { return true }
  }
}

// How many values a line has, and which of them is which.
data Header { size: Size, column: Size, row: Size, levels: PerNutrient<Size> }

fn Header.read(lines: csv.Reader) -> Header {
  Header {
    size: lines.row.size,
    column: find_name(lines, "column"),
    row: find_name(lines, "row"),
    levels: PerNutrient {
      nitrogen: find_name(lines, "nitrogen"),
      phosphorus: find_name(lines, "phosphorus"),
      potassium: find_name(lines, "potassium"),
    },
  }
}

fn find_name(lines: csv.Reader, name: Str) -> Size {
  names = lines.row.map(each => unicode.trim(each).lower_ascii())
  if names.count(each => each == name) > 1 {
    fail bad_line(lines, "the header names \"{name}\" more than once")
  }

  names.find_where(each => each == name)
    else fail bad_line(lines, "the header doesn't name \"{name}\"")
}

fn Header.read_cell(self, lines: csv.Reader) -> (Place, Readings) {
  if lines.row.size != @size {
    amount = if lines.row.size > @size { "many" } else { "few" }
    fail bad_line(lines, "too {amount} values ({lines.row.size}, where the header has {@size})")
  }

  column = read_position(lines, @column, "column")
  row = read_position(lines, @row, "row")
  readings = Readings {
    nitrogen: read_level(lines, @levels.nitrogen, :nitrogen),
    phosphorus: read_level(lines, @levels.phosphorus, :phosphorus),
    potassium: read_level(lines, @levels.potassium, :potassium),
  }

  (Place { row, column }, readings)
}

// Returns a column or a row, counted from 0.
fn read_position(lines: csv.Reader, at: Size, name: Str) -> Size {
  if unicode.trim(lines.row[at]).to_int() is some(number) and 1 <= number <= max_side {
    return number - 1
  }

  fail bad_line(lines, "{name} must be a whole number from 1 to {max_side}")
}

fn read_level(lines: csv.Reader, at: Size, nutrient: Nutrient) -> Level? {
  value = unicode.trim(lines.row[at])
  if value.is_empty() { return none }

  // Adding 0 turns -0 into 0, which would otherwise be exported as -0.00.
  if value.to_float() is some(number) and Level.of(number + 0.0) is some(level) { return level }
  fail bad_line(lines, "{nutrient.name} must be blank, or a number from 0 to 1000000")
}
