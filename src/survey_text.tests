// Writes the text of survey files for tests.

pub const header = "column,row,nitrogen,phosphorus,potassium"

// A survey with the usual header, and a line for each word of `cells`.
pub fn survey_of(cells: Str) -> Text {
  "{header}\n" + cells.words().map(cell => "{cell}\n").join("")
}
