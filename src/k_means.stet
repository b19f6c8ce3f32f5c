// Clusters a field's points around their means, with k-means.
import ./soil { Mix }

// A large field's classes can drift for hundreds of rounds, and fit it hardly any better for that.
// Where they're stopped does decide many cells' classes, so another limit gives other maps.
const max_rounds = 100

// Each group has the cells that are nearest to one of the centers. No group is empty.
pub data Clusters { centers: List<Mix>, groups: List<List<Size>> }

// There are fewer than `count` groups if there aren't that many different points.
pub fn cluster(points: [Mix], count: Int) -> Clusters {
  var centers = List<Mix>()
  var groups: List<List<Size>> = [List.filled_by(points.size, cell => Size(cell))]
  for _ in 0..max_rounds {
    centers = groups.map(cells => soil.mean(points, cells))
    add_centers(edit centers, points, count)
    regrouped = group_by_nearest(points, centers)
    if regrouped == groups { break }
    groups = regrouped
  }

  Clusters { centers, groups }
}

// Adds the point that's farthest from every center as a new one, until there are `count`. That
// starts the clusters off, and replaces any that has lost all of its cells.
fn add_centers(edit centers: List<Mix>, points: [Mix], count: Int) {
  if centers.size >= count { return }

  var gaps = points.map(point => point.squared_distance(centers[nearest(point, centers)]))
  while centers.size < count {
    farthest = gaps.find_max_by(gap => gap) else panic("a field has at least one cell")
    if gaps[farthest] == 0.0 { return }
    center = points[farthest]
    centers.push(center)
    for cell, point in points { gaps[cell] = min(gaps[cell], point.squared_distance(center)) }
  }
}

// Leaves out the centers that get no cells.
fn group_by_nearest(points: [Mix], centers: [Mix]) -> List<List<Size>> {
  var groups = List.filled(centers.size, List<Size>())
  for cell, point in points { groups[nearest(point, centers)].push(cell) }
  groups.retain(cells => not cells.is_empty())
  groups
}

pub fn nearest(point: Mix, centers: [Mix]) -> Size {
  centers.find_min_by(center => point.squared_distance(center))
    else panic("there's always a center")
}
