// What a soil survey says about a field's cells, however it was read.
import ./grid { Place }
import ./soil { Level, PerNutrient }

// The most columns or rows that a survey can have.
pub const max_side = 2000

// What the lab found in one cell. A blank is none.
pub type Readings = PerNutrient<Level?>

// A cell or a header that's written over several lines. That may be a long note, or else stray
// quotes that have swallowed other cells.
pub data JoinedLines { first: Size, last: Int }

// `joined` is in the file's order.
pub data Survey { cells: Map<Place, Readings>, joined: List<JoinedLines> }
