// Moves single cells to other zones by hand, unless that would spoil a zone.
import ./grid { Grid, Place }
import ./zones { Zoning }

// A move that the user asked for, with `text` as they typed it. The numbers are counted from 0
// here. One that was under 1, or too large to count, is none, since no field or table has it.
pub data Move { text: Text, column: Size?, row: Size?, zone: Size? }

pub Move is Shown {
  fn text(self) -> Text { @text }
}

pub Move is FromText {
  misfit = "must be COLUMN,ROW:ZONE, all whole numbers"

  fn read(text: Str) -> Move? {
    (place, some(zone)) = text.cut(':') else return none
    (column, some(row)) = place.cut(',') else return none
    if not [column, row, zone].all(is_whole_number) { return none }
    Move { text, column: index_of(column), row: index_of(row), zone: index_of(zone) }
  }
}

fn is_whole_number(text: Str) -> Bool {
  digits = text.strip_prefix("-") else text.trim_prefix("+")
  not digits.is_empty() and digits.bytes.all(byte => byte.is_digit())
}

fn index_of(number: Str) -> Size? { Size.of(try (try number.to_int()).checked_sub(1)) }

// What one move did. The zones are the same if the cell was already there.
pub data Moved { place: Place, from: Size, into: Size }

pub type Problem =
  | outside_field
  | no_such_zone
  | not_beside(into: Size)
  | too_small(from: Size, min_area: Int)
  | splits(from: Size)

pub data BadMove { move: Move, problem: Problem }

pub BadMove is Shown {
  fn text(self) -> Text {
    reason = match @problem {
      :outside_field => "that cell isn't in the field"
      :no_such_zone => "that zone isn't in the table"
      :not_beside(into) =>
        "that cell shares no edge with zone {into + 1}, which has to be in one piece"
      :too_small(from, min_area) => "it would leave zone {from + 1} under the minimum area of {min_area.with_noun("cell", "cells")}"
      :splits(from) => "it would split zone {from + 1}, which has to be in one piece"
    }

    "--move {@move} is refused: {reason}"
  }
}

// The cell that the move names, if the field has it.
pub fn Move.cell(self, grid: Grid) -> Size? {
  claim every cell in 0..grid.area {
    (result == cell) == (@row == grid.place(cell).row and @column == grid.place(cell).column)
  }

  claim if result is some(cell) { cell < grid.area }

  grid.cell_at(try @row, try @column)
}

// Makes the move, or else fails and leaves the zones as they were.
pub fn make(edit zoning: Zoning, move: Move, min_area: Int) -> Moved {
  cell = move.cell(zoning.grid) else fail BadMove { move, problem: :outside_field }
  into = move.zone else fail BadMove { move, problem: :no_such_zone }
  if problem_with(zoning, cell, into, min_area) is some(problem) { fail BadMove { move, problem } }

  from = zoning.zone_of[cell]
  if from != into { zoning.move(cell, into) }
  Moved { place: zoning.grid.place(cell), from, into }
}

// Says why a cell can't be put in a zone, or returns none if it can.
fn problem_with(zoning: Zoning, cell: Size, into: Size, min_area: Int) -> Problem? {
  require cell < zoning.grid.area

  from = zoning.zone_of[cell]
  if into == from { return none }
  if into >= zoning.cells_of.size or zoning.area(into) == 0 { return :no_such_zone }
  if not zoning.grid.neighbors(cell).any(other => zoning.zone_of[other] == into) {
    return :not_beside(into)
  }

  if zoning.area(from) <= min_area { return :too_small(from, min_area) }
  if not zoning.can_spare(cell) { return :splits(from) }
  none
}
