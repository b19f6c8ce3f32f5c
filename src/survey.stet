// What a soil survey says about a field's cells, however it was read.
import ./soil { Level, PerNutrient }

// The most columns or rows that a survey can have.
pub const max_side = 2000

// What the lab found in one cell. A blank is none.
pub type Readings = PerNutrient<Level?>
