// Moves single cells to other zones by hand, unless that would spoil a zone.
import ./grid { Grid, Place }
import ./zones { Zoning }

// A move that the user asked for, with `text` as they typed it. The numbers are counted from 0
// here. One that was under 1, or too large to count, is none, since no field or table has it.
pub data Move { text: Text, column: Size?, row: Size?, zone: Size? }

pub Move is Shown {
  fn text(self) -> Text { @text }
}

pub Move is FromText {
  misfit = "must be COLUMN,ROW:ZONE, all whole numbers"

  fn read(text: Str) -> Move? {
    (place, some(zone)) = text.cut(':') else return none
    (column, some(row)) = place.cut(',') else return none
    if not [column, row, zone].all(is_whole_number) { return none }
    Move { text, column: index_of(column), row: index_of(row), zone: index_of(zone) }
  }
}

fn is_whole_number(text: Str) -> Bool {
  digits = text.strip_prefix("-") else text.trim_prefix("+")
  not digits.is_empty() and digits.bytes.all(byte => byte.is_digit())
}

fn index_of(number: Str) -> Size? { Size.of(try (try number.to_int()).checked_sub(1)) }

// What one move did. The zones are the same if the cell was already there.
pub data Moved { place: Place, from: Size, into: Size }

pub type Problem =
  | outside_field
  | no_such_zone
  | not_beside(into: Size)
  | too_small(from: Size, min_area: Int)
  | splits(from: Size)

pub data BadMove { move: Move, problem: Problem }

pub BadMove is Shown {
  fn text(self) -> Text {
    reason = match @problem {
      :outside_field => "that cell isn't in the field"
      :no_such_zone => "that zone isn't in the table"
      :not_beside(into) =>
        "that cell shares no edge with zone {into + 1}, which has to be in one piece"
      :too_small(from, min_area) => "it would leave zone {from + 1} under the minimum area of {min_area.with_noun("cell", "cells")}"
      :splits(from) => "it would split zone {from + 1}, which has to be in one piece"
    }

    "--move {@move} is refused: {reason}"
  }
}

// The cell that the move names, if the field has it.
pub fn Move.cell(self, grid: Grid) -> Size? {
  claim every cell in 0..grid.area {
    (result == cell) == (@row == grid.place(cell).row and @column == grid.place(cell).column)
  }

  claim if result is some(cell) { cell < grid.area }

  grid.cell_at(try @row, try @column)
}

// The table has the zone, and either the cell is in it already, or both zones would be in one piece
// and the one that shrinks would still reach the minimum.
spec fn can_be_put(zoning: Zoning, cell: Size, into: Size, min_area: Int) -> Bool {
  cells = zoning.cells_of.get(into) else return false
  rest = zoning.rest_of_zone(cell)
  zoning.zone_of.get(cell) == into
    or (not cells.is_empty()
      and zones.is_connected(zoning.grid, cells + [cell])
      and zones.is_connected(zoning.grid, rest)
      and rest.size >= min_area)
}

pub spec fn Move.is_allowed(self, zoning: Zoning, min_area: Int) -> Bool {
  @cell(zoning.grid) is some(cell)
    and @zone is some(into)
    and can_be_put(zoning, cell, into, min_area)
}

pub spec fn Move.names(self, place: Place) -> Bool { @row == place.row and @column == place.column }

pub spec fn Moved.carries_out(self, move: Move) -> Bool {
  move.names(@place) and move.zone == @into
}

// The cell at this place was in `from` and is now in `into`, and no other has changed its zone.
pub spec fn Moved.is_step(self, before: Zoning, after: Zoning) -> Bool {
  before.grid.cell_at(@place.row, @place.column) is some(cell)
    and before.zone_of.get(cell) == @from
    and after.is_moved_from(before, cell, @into)
}

// The log's moves, and nothing else, turn `first` into `last`.
pub spec fn leads_to(log: [Moved], first: Zoning, last: Zoning) -> Bool {
  moved = log.last() else return identical(last, first)
  any before: Zoning {
    leads_to(log[..log.size - 1], first, before) and moved.is_step(before, last)
  }
}

// No zone has come back from being merged away, or shrunk to under the minimum.
pub spec fn keeps_zones(after: Zoning, before: Zoning, min_area: Int) -> Bool {
  after.cells_of.size == before.cells_of.size and every zone, cells in before.cells_of {
    area = after.cells_of[zone].size
    if cells.is_empty() { area == 0 } else { area >= min(cells.size, min_area) }
  }
}

pub spec fn keeps_unnamed_cells(after: Zoning, before: Zoning, moves: [Move]) -> Bool {
  identical(after.grid, before.grid) and every cell, zone in before.zone_of {
    after.zone_of.get(cell) == zone or any move in moves { move.names(before.grid.place(cell)) }
  }
}

// `after` is `before` with one more entry for each move.
pub spec fn logs_each(after: [Moved], before: [Moved], moves: [Move]) -> Bool {
  after.size == before.size + moves.size
    and before.is_prefix_of(after)
    and every at, move in moves { after[before.size + at].carries_out(move) }
}

// Makes the move, or else fails and leaves the zones as they were.
pub fn make(edit zoning: Zoning, move: Move, min_area: Int) -> Moved {
  claim succeeds == move.is_allowed(old zoning, min_area)
  claim if succeeds {
    result.carries_out(move) and result.is_step(old zoning, zoning)
  }

  claim if fails { identical(zoning, old zoning) }
  claim keeps_zones(zoning, old zoning, min_area)

  cell = move.cell(zoning.grid) else fail BadMove { move, problem: :outside_field }
  into = move.zone else fail BadMove { move, problem: :no_such_zone }
  if problem_with(zoning, cell, into, min_area) is some(problem) { fail BadMove { move, problem } }

  from = zoning.zone_of[cell]
  if from != into { zoning.move(cell, into) }
  Moved { place: zoning.grid.place(cell), from, into }
}

// Says why a cell can't be put in a zone, or returns none if it can.
fn problem_with(zoning: Zoning, cell: Size, into: Size, min_area: Int) -> Problem? {
  require cell < zoning.grid.area
  claim (result is none) == can_be_put(zoning, cell, into, min_area)
  claim if result is none { zoning.zone_of[cell] == into or zoning.is_beside(cell, into) }

  from = zoning.zone_of[cell]
  if into == from { return none }
  if into >= zoning.cells_of.size or zoning.area(into) == 0 { return :no_such_zone }
  proof zones.cell_joins_zone(zoning, cell, into)
  proof zones.rest_lacks_one(zoning, cell)
  if not zoning.grid.neighbors(cell).any(other => zoning.zone_of[other] == into) {
    return :not_beside(into)
  }

  if zoning.area(from) <= min_area { return :too_small(from, min_area) }
  if not zoning.can_spare(cell) { return :splits(from) }
  none
}
