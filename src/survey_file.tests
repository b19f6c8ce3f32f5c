import ./survey_text { header }

fn only_cell(file: [u8]) -> (Place, Readings) {
  [entry] = read(file).cells.entry_list() else panic("it should have one cell")
  (entry.key, entry.value)
}

// Returns the refusal's message.
fn refusal_of(file: [u8]) -> Text {
  _ = read(file) catch e { return "{e}" }
  panic("it wasn't refused")
}

test "a cell is read however a spreadsheet has saved it" {
  file = each(
    "{header}\n3,2,1.5,,20\n",
    "{header}\n3,2,1.5,,20",
    "\u{feff}{header}\r\n3,2,1.5,,20\r\n",
    "\u{feff}\"Column\",\"ROW\",\"Nitrogen\",phosphorus,potassium\n\"3\",\"2\",\"1.5\",\"\",\"20\"\n",
    "potassium,row,phosphorus,column,nitrogen\n20,2,,3,1.5\n",
    " column , \"row\" ,\" nitrogen \",phosphorus,potassium\n 3 , \"2\" ,\" 1.5 \", ,\u{a0}20\t\n",
    "note,,{header},note,\n\"a, \"\"b\"\"\nc\",x,3,2,1.5,,20,-1,\n",
    "\n,,\n{header}\n\n \n,,,,\n\"\", ,,,,,,\n3,2,1.5,,20\n,\r\n",
    "{header}\n03,+2,15E-1,,2.0e+1\n",
  )

  expect only_cell(file)
    == (Place { row: 1, column: 2 }, Readings { nitrogen: 1.5, phosphorus: none, potassium: 20.0 })
}

test "a byte that isn't UTF-8 only matters in a column that's read" {
  expect only_cell(concat(["{header},note\n1,1,5,,,pr", [0xe9], "\n"])).1
    == Readings { nitrogen: 5.0, phosphorus: none, potassium: none }
  expect refusal_of(concat(["{header}\n1,1,5", [0xe9], ",,\n"])).starts_with("line 2: nitrogen")
}

test "the ends of each range are allowed, and -0 is 0" {
  (place, readings) = only_cell("{header}\n2000,2000,0,1000000,-0.0\n")
  expect place == Place { row: 1999, column: 1999 }
  expect Nutrient.all.map(nutrient => readings.of(nutrient)?.to_fixed(2) else "")
    == ["0.00", "1000000.00", "0.00"]
}

test "a bad header is refused" {
  expect refusal_of(each("", "\u{feff}", "\n,,\n")) == "line 1: there's no header"
  expect refusal_of("1,1,5,5,5\n") == `line 1: the header doesn't name "column"`
  expect refusal_of("\ncolumn,row,nitrogen,potassium\n")
    == `line 2: the header doesn't name "phosphorus"`
  expect refusal_of("{header}, Row\n") == `line 1: the header names "row" more than once`
}

test "a bad column or row is refused" {
  value = each("", "0", "-1", "2001", "1.5", "3.0", "B", "1 2", "99999999999999999999")
  rule = "must be a whole number from 1 to 2000"
  expect refusal_of("{header}\n{value},1,5,5,5\n") == "line 2: column {rule}"
  expect refusal_of("{header}\n1,{value},5,5,5\n") == "line 2: row {rule}"
}

test "a bad level is refused" {
  value = each("-0.01", "1000000.01", "nan", "inf", "1e999", "<5", "-", "\"1,5\"", "5 mg")
  rule = "must be blank, or a number from 0 to 1000000"
  expect refusal_of("{header}\n1,1,{value},5,5\n") == "line 2: nitrogen {rule}"
  expect refusal_of("{header}\n1,1,5,{value},5\n") == "line 2: phosphorus {rule}"
  expect refusal_of("{header}\n1,1,5,5,{value}\n") == "line 2: potassium {rule}"
}

test "a line with only a note isn't skipped" {
  expect refusal_of("{header},note\n,,,,,S1\n").starts_with("line 2: column must be")
}

test "the first bad line is named by its place in the file" {
  (line, problem) = each(
    ("b,2,1,5,5", "too few values (5, where the header has 6)"),
    ("b,2,1,5,5,5,", "too many values (7, where the header has 6)"),
    ("b,01,1,,,", "column 1, row 1 is already listed"),
    ("\"b\nc\",2,1,x,5,5", "nitrogen must be blank, or a number from 0 to 1000000"),
    ("6\" core,2,1,5,5,5", "an unquoted cell contains a quote"),
    ("\"b\"c,2,1,5,5,5", "there's text after a cell's closing quote"),
    ("\"b,2,1,5,5,5", "a quote isn't closed"),
    ("b,2,1,5\r,5,5", "a CR isn't followed by an LF"),
  )

  ending = each("\n", "\r\n")
  lines: List<Text> = ["note,{header}", "", "\"two", "lines\",1,1,5,5,5", ",,,,,", line, "c,0,0,,,"]
  expect refusal_of(lines.join(ending)) == "line 6: {problem}"
}
