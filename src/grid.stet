// The shape of a field: a rectangle of square cells, which are numbered from 0 in reading order.

pub type Length = Int where it >= 1

pub type Grid { pub readonly width: Length, pub readonly height: Length, pub readonly area: Size }
  claim @area == @width * @height

// Returns none if there are too many cells to count.
pub fn Grid.of(width: Length, height: Length) -> Grid? {
  claim match result {
    some(grid) => grid.width == width and grid.height == height
    none => width * height > 1 << 56
  }

  area = try Size.of(try width.checked_mul(height))
  Grid { width, height, area }
}

pub fn Grid.row(self, cell: Size) -> Size { cell / @width }
pub fn Grid.column(self, cell: Size) -> Size { cell % @width }

// Two cells of the field share an edge if one is a single step from the other, along a row or a
// column.
pub spec fn Grid.share_edge(self, a: Int, b: Int) -> Bool {
  0 <= a < @area
    and 0 <= b < @area
    and (a / @width - b / @width).abs() + (a % @width - b % @width).abs() == 1
}

pub fn Grid.neighbors(self, cell: Size) -> List<Size> {
  require cell < @area
  claim every other: Size { result.has(other) == @share_edge(cell, other) }
  claim every other: Size { result.count_of(other) <= 1 }
  claim result.size <= 4

  var cells = List<Size>()
  if cell >= @width { cells.push(cell - @width) }
  if @column(cell) > 0 { cells.push(cell - 1) }
  if @column(cell) < @width - 1 { cells.push(cell + 1) }
  if cell + @width < @area { cells.push(cell + @width) }
  cells
}
