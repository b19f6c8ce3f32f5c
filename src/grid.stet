// The shape of a field: some or all of the squares of a rectangle. Only the field's own squares are
// cells, and they're numbered from 0 in reading order. So nothing that's worked out from cells can
// count what's outside the field.

pub type Length = Int where it >= 1

// A square of the rectangle, counted from 0 at the top left. Places sort into reading order.
pub data Place { row: Size, column: Size }
pub Place is Ordered

pub Place is Shown {
  fn text(self) -> Text { "column {@column + 1}, row {@row + 1}" }
}

// Where a field's cells are, if it was given cell by cell.
data Outline { places: List<Place>, cell_at: Map<Place, Size> }

// `area` is the number of cells.
pub type Grid {
  pub readonly width: Length,
  pub readonly height: Length,
  pub readonly area: Size,
  outline: Outline?,
}
  claim match @outline {
    some(outline) => {
      outline.places.size == @area
        and is_index(outline.cell_at, outline.places)
        and every place in outline.places { place.row < @height and place.column < @width }
    }
    none => @area == @width * @height
  }

// `cell_at` has each cell under its place, and nothing else.
spec fn is_index(cell_at: Map<Place, Size>, places: [Place]) -> Bool {
  (every cell, place in places { cell_at.get(place) == cell })
    and every place, cell in cell_at { places.get(cell) == place }
}

// A field that fills its rectangle. Returns none if there are too many cells to count.
pub fn Grid.of(width: Length, height: Length) -> Grid? {
  claim match result {
    some(grid) => grid.width == width and grid.height == height and grid.is_rectangle()
    none => width * height > 1 << 56
  }

  area = try Size.of(try width.checked_mul(height))
  Grid { width, height, area, outline: none }
}

// A field of just these places, in a rectangle that reaches the last row and column among them.
pub fn Grid.outlined(take places: List<Place>) -> Grid {
  require not places.is_empty()
  require every at in 1..places.size { places[at - 1] < places[at] }
  claim result.area == (old places).size
  claim every cell, place in old places { result.place(cell) == place }
  claim any place in old places { place.column + 1 == result.width }
  claim any place in old places { place.row + 1 == result.height }

  var cell_at = Map<Place, Size>(), width: Length = 1, height: Length = 1
  for cell, place in places {
    invariant is_index(cell_at, places[..cell])
    invariant cell == 0 or every each in places[..cell] { each <= places[cell - 1] }
    invariant width == 1 or any each in places[..cell] { each.column + 1 == width }
    invariant height == 1 or any each in places[..cell] { each.row + 1 == height }

    cell_at[place] = cell
    width = max(width, place.column + 1)
    height = max(height, place.row + 1)
  }

  Grid { width, height, area: places.size, outline: Outline { places, cell_at } }
}

// The field was made from a width and a height.
pub spec fn Grid.is_rectangle(self) -> Bool { @outline is none }

pub fn Grid.place(self, cell: Size) -> Place {
  require cell < @area
  claim result.row < @height and result.column < @width
  claim if @is_rectangle() { result.row * @width + result.column == cell }

  if @outline is some(outline) { return outline.places[cell] }
  Place { row: cell / @width, column: cell % @width }
}

// Returns none for a place that's outside the field.
pub fn Grid.cell_at(self, row: Int, column: Int) -> Size? {
  claim every cell in 0..@area {
    (result == cell) == (@place(cell).row == row and @place(cell).column == column)
  }

  claim if result is some(cell) { cell < @area }

  place = Place { row: try Size.of(row), column: try Size.of(column) }
  if @outline is some(outline) { return outline.cell_at.get(place) }
  if row >= @height or column >= @width { return none }
  row * @width + column
}

// Two cells of the field share an edge if one is a single step from the other, along a row or a
// column.
pub spec fn Grid.share_edge(self, a: Int, b: Int) -> Bool {
  0 <= a < @area
    and 0 <= b < @area
    and (@place(a).row - @place(b).row).abs() + (@place(a).column - @place(b).column).abs() == 1
}

pub fn Grid.neighbors(self, cell: Size) -> List<Size> {
  require cell < @area
  claim every other: Size { result.has(other) == @share_edge(cell, other) }
  claim every other: Size { result.count_of(other) <= 1 }
  claim result.size <= 4

  Place { row, column } = @place(cell)
  var cells = List<Size>()
  if @cell_at(row - 1, column) is some(above) { cells.push(above) }
  if @cell_at(row, column - 1) is some(left) { cells.push(left) }
  if @cell_at(row, column + 1) is some(right) { cells.push(right) }
  if @cell_at(row + 1, column) is some(below) { cells.push(below) }
  cells
}
