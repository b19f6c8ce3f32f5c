import ./pictures { grid_of, rectangle }

test "neighbors share an edge, and rows don't wrap around" {
  field = rectangle(3, 3)
  expect field.neighbors(4) == [1, 3, 5, 7]
  expect field.neighbors(0) == [1, 3]
  expect field.neighbors(2) == [1, 5]
  expect field.neighbors(3) == [0, 4, 6]
  expect field.neighbors(8) == [5, 7]
}

test "fields that are one cell across" {
  expect rectangle(1, 1).neighbors(0).is_empty()
  expect rectangle(1, 3).neighbors(1) == [0, 2]
  expect rectangle(3, 1).neighbors(1) == [0, 2]
}

test "a field whose cells can't be counted is refused" {
  expect Grid.of(1 << 40, 1 << 40) is none
  expect Grid.of(1 << 30, 1 << 30) is none
}

test "an outlined field reaches from the top left to its last row and column" {
  field = grid_of([".....", "..xx.", ".x...", "....."])
  expect (field.width, field.height, field.area) == (4, 3, 3)
  expect field.place(2) == Place { row: 2, column: 1 }
  expect field.cell_at(1, 3) == 1
  expect field.cell_at(1, 1) is none
}

test "cells aren't neighbors across a pond, a corner or the end of a row" {
  field = grid_of(["xxx", "x.x", ".xx"])
  expect field.neighbors(1) == [0, 2]
  expect field.neighbors(2) == [1, 4]
  expect field.neighbors(3) == [0]
  expect field.neighbors(4) == [2, 6]
  expect field.neighbors(5) == [6]
}
