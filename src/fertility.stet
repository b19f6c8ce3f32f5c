// Groups cells into fertility classes by their nutrient mix, with k-means.
import math
import ./soil { Mix, Nutrient }
import ./rounding

pub type ClassCount = Int where it >= 1

// A large field's classes can drift for hundreds of rounds, and fit it hardly any better for that.
// Where they're stopped does decide many cells' classes, so another limit gives other maps.
const max_rounds = 100

// Returns each cell's class, from 0 for the poorest. There are fewer than `count` classes if the
// field doesn't have that many different mixes.
pub fn classify(mixes: [Mix], count: ClassCount) -> List<Size> {
  require not mixes.is_empty()
  claim result.size == mixes.size

  scale = Scale.of(mixes)
  var points = mixes.map(mix => scale.point(mix)), centers = List<Mix>()
  var groups: List<List<Size>> = [List.filled_by(points.size, cell => Size(cell))]
  for _ in 0..max_rounds {
    centers = groups.map(cells => soil.mean(points, cells))
    add_centers(edit centers, points, count)
    regrouped = group_by_nearest(points, centers)
    if regrouped == groups { break }
    groups = regrouped
  }

  // Rounding may have parted cells that have the same mix, so they all follow the first. Doing this
  // sooner would change how k-means breaks ties, and redraw fields that have nothing wrong.
  alike = group_by_mix(borderline_cells(points, centers, scale.total_tolerance), mixes)
  for cells in alike {
    first = cells.min() else panic("a group has cells")
    for cell in cells { points[cell] = points[first] }
  }

  if not alike.is_empty() { groups = group_by_nearest(points, centers) }

  var class_of = List.filled(points.size, Size(0))
  for class, group in ranking(groups.map(cells => precise_mean(mixes, cells)), scale) {
    for cell in groups[group] { class_of[cell] = class }
  }

  class_of
}

// Returns the means' positions from the poorest: by their rescaled sums, then by nitrogen, and then
// by phosphorus.
fn ranking(means: [Mix], scale: Scale) -> List<Size> {
  var ranks: List<List<Size>> = [List.filled_by(means.size, at => Size(at))]
  ranks =
    rounding.split_at_gaps(ranks, at => scale.point(means[at]).total(), _ => scale.total_tolerance)
  ranks = rounding.split_at_gaps(ranks, at => means[at].nitrogen, rounding.tolerance)
  ranks = rounding.split_at_gaps(ranks, at => means[at].phosphorus, rounding.tolerance)
  ranks.flat_map(tied => tied)
}

// Over many cells, `soil.mean` loses more to rounding than the tolerance allows.
fn precise_mean(mixes: [Mix], cells: [Size]) -> Mix {
  Mix {
    nitrogen: math.exact_sum(cells.map(cell => mixes[cell].nitrogen)),
    phosphorus: math.exact_sum(cells.map(cell => mixes[cell].phosphorus)),
    potassium: math.exact_sum(cells.map(cell => mixes[cell].potassium)),
  } / F64(cells.size)
}

// Rescales each nutrient to run from 0 to 1 across the field, or else the one with the largest
// numbers would decide the classes alone. A nutrient that doesn't vary has no span, and becomes 0.
// `total_tolerance` is the three nutrients' tolerances, rescaled and added up.
data Scale { low: Mix, span: Mix, total_tolerance: F64 }

fn Scale.of(mixes: [Mix]) -> Scale {
  var low = mixes[0], high = mixes[0]
  for mix in mixes {
    low = low.combine(mix, (a, b) => min(a, b))
    high = high.combine(mix, (a, b) => max(a, b))
  }

  span = high.combine(low, (a, b) => if a - b > rounding.tolerance(a) { a - b } else { 0.0 })
  total_tolerance =
    high.combine(span, (level, whole) => share(rounding.tolerance(level), whole)).total()
  Scale { low, span, total_tolerance }
}

fn Scale.point(self, mix: Mix) -> Mix { (mix - @low).combine(@span, share) }

fn share(amount: F64, span: F64) -> F64 {
  if span > 0.0 { amount / span } else { 0.0 }
}

// Returns the cells that rounding could have sent to another center. There are usually none, which
// saves sorting a large field by its mixes.
fn borderline_cells(points: [Mix], centers: [Mix], total_tolerance: F64) -> List<Size> {
  // Rescaled levels are at most 1 apart, so rounding moves a squared distance by at most twice the
  // total tolerance. The distances to two centers can move opposite ways, which doubles that.
  margin = 4.0 * total_tolerance

  var cells = List<Size>()
  for cell, point in points {
    reach = point.squared_distance(centers[nearest(point, centers)]) + margin
    if centers.count(center => point.squared_distance(center) <= reach) > 1 { cells.push(cell) }
  }

  cells
}

// Groups the cells whose levels are all the same, but for rounding.
fn group_by_mix(take cells: List<Size>, mixes: [Mix]) -> List<List<Size>> {
  var groups: List<List<Size>> = [cells]
  for nutrient in Nutrient.all {
    groups = rounding.split_at_gaps(groups, cell => mixes[cell].level(nutrient), rounding.tolerance)
  }

  groups
}

// Adds the point that's farthest from every center as a new one, until there are `count`. That
// starts the classes off, and replaces any that has lost all of its cells.
fn add_centers(edit centers: List<Mix>, points: [Mix], count: ClassCount) {
  if centers.size >= count { return }

  var gaps = points.map(point => point.squared_distance(centers[nearest(point, centers)]))
  while centers.size < count {
    farthest = gaps.find_max_by(gap => gap) else panic("a field has at least one cell")
    if gaps[farthest] == 0.0 { return }
    center = points[farthest]
    centers.push(center)
    for cell, point in points { gaps[cell] = min(gaps[cell], point.squared_distance(center)) }
  }
}

// Leaves out the centers that get no cells.
fn group_by_nearest(points: [Mix], centers: [Mix]) -> List<List<Size>> {
  var groups = List.filled(centers.size, List<Size>())
  for cell, point in points { groups[nearest(point, centers)].push(cell) }
  groups.retain(cells => not cells.is_empty())
  groups
}

fn nearest(point: Mix, centers: [Mix]) -> Size {
  centers.find_min_by(center => point.squared_distance(center))
    else panic("there's always a center")
}
