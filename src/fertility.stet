// Groups cells into fertility classes by their nutrient mix, with k-means.
import ./soil { Mix }

pub type ClassCount = Int where it >= 1

// A large field's classes can drift for hundreds of rounds, and fit it hardly any better for that.
// Where they're stopped does decide many cells' classes, so another limit gives other maps.
const max_rounds = 100

// Returns each cell's class, from 0 for the poorest. There are fewer than `count` classes if the
// field doesn't have that many different mixes.
pub fn classify(mixes: [Mix], count: ClassCount) -> List<Size> {
  require not mixes.is_empty()
  claim result.size == mixes.size

  points = normalized(mixes)
  var groups: List<List<Size>> = [List.filled_by(points.size, cell => Size(cell))]
  for _ in 0..max_rounds {
    var centers = groups.map(cells => soil.mean(points, cells))
    add_centers(edit centers, points, count)
    regrouped = group_by_nearest(points, centers)
    if regrouped == groups { break }
    groups = regrouped
  }

  var class_of = List.filled(points.size, Size(0))
  for class, cells in groups.sorted_by(cells => soil.mean(points, cells).total()) {
    for cell in cells { class_of[cell] = class }
  }

  class_of
}

// Rescales each nutrient to run from 0 to 1 across the field, or else the one with the largest
// numbers would decide the classes alone. A nutrient that doesn't vary becomes 0.
fn normalized(mixes: [Mix]) -> List<Mix> {
  var low = mixes[0], high = mixes[0]
  for mix in mixes {
    low = low.combine(mix, (a, b) => min(a, b))
    high = high.combine(mix, (a, b) => max(a, b))
  }

  mixes.map(mix => (mix - low).combine(high - low, (above, span) => if span > 0.0 {
    above / span
  } else {
    0.0
  }))
}

// Adds the point that's farthest from every center as a new one, until there are `count`. That
// starts the classes off, and replaces any that has lost all of its cells.
fn add_centers(edit centers: List<Mix>, points: [Mix], count: ClassCount) {
  if centers.size >= count { return }

  var gaps = points.map(point => point.squared_distance(centers[nearest(point, centers)]))
  while centers.size < count {
    farthest = gaps.find_max_by(gap => gap) else panic("a field has at least one cell")
    if gaps[farthest] == 0.0 { return }
    center = points[farthest]
    centers.push(center)
    for cell, point in points { gaps[cell] = min(gaps[cell], point.squared_distance(center)) }
  }
}

// Leaves out the centers that get no cells.
fn group_by_nearest(points: [Mix], centers: [Mix]) -> List<List<Size>> {
  var groups = List.filled(centers.size, List<Size>())
  for cell, point in points { groups[nearest(point, centers)].push(cell) }
  groups.retain(cells => not cells.is_empty())
  groups
}

fn nearest(point: Mix, centers: [Mix]) -> Size {
  centers.find_min_by(center => point.squared_distance(center))
    else panic("there's always a center")
}
