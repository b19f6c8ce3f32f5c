// Puts a field's groups of cells in order of their fertility.
import math
import ./rounding
import ./scale { Scale }
import ./soil { Mix }

// Returns the groups' positions from the poorest: by the sums of their rescaled means, then by
// nitrogen, and then by phosphorus.
pub fn from_poorest(groups: [List<Size>], mixes: [Mix], scale: Scale) -> List<Size> {
  means = groups.map(cells => precise_mean(mixes, cells))
  var ranks: List<List<Size>> = [List.filled_by(means.size, at => Size(at))]
  ranks =
    rounding.split_at_gaps(ranks, at => scale.point(means[at]).total(), _ => scale.total_tolerance)
  ranks = rounding.split_at_gaps(ranks, at => means[at].nitrogen, rounding.tolerance)
  ranks = rounding.split_at_gaps(ranks, at => means[at].phosphorus, rounding.tolerance)
  ranks.flat_map(equals => equals)
}

// Over many cells, `soil.mean` loses more to rounding than the tolerance allows.
fn precise_mean(mixes: [Mix], cells: [Size]) -> Mix {
  Mix {
    nitrogen: math.exact_sum(cells.map(cell => mixes[cell].nitrogen)),
    phosphorus: math.exact_sum(cells.map(cell => mixes[cell].phosphorus)),
    potassium: math.exact_sum(cells.map(cell => mixes[cell].potassium)),
  } / F64(cells.size)
}
