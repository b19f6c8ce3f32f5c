// Keeps cells of the same mix in one group, where rounding has parted them.
import ./k_means { Clusters }
import ./rounding
import ./scale { Scale }
import ./soil { Mix, Nutrient }

// Returns the clusters' groups, with each cell in that of the first cell that has its mix.
//
// This has to wait until k-means has ended. Any sooner, it would change which center gets a cell
// that's halfway between two, and redraw fields that have nothing wrong.
pub fn reunite(
  take clusters: Clusters,
  points: [Mix],
  mixes: [Mix],
  scale: Scale,
) -> List<List<Size>> {
  Clusters { centers, groups } = take clusters
  alike = group_by_mix(borderline_cells(points, centers, scale.total_tolerance), mixes)
  if alike.is_empty() { groups } else { follow_first(groups, alike, mixes.size) }
}

// Returns the cells that rounding could have sent to another center. There are usually none, which
// saves sorting a large field by its mixes.
fn borderline_cells(points: [Mix], centers: [Mix], total_tolerance: F64) -> List<Size> {
  // Rescaled levels are at most 1 apart, so rounding moves a squared distance by at most twice the
  // total tolerance. The distances to two centers can move opposite ways, which doubles that.
  margin = 4.0 * total_tolerance

  var cells = List<Size>()
  for cell, point in points {
    reach = point.squared_distance(centers[k_means.nearest(point, centers)]) + margin
    if centers.count(center => point.squared_distance(center) <= reach) > 1 { cells.push(cell) }
  }

  cells
}

// Groups the cells whose levels are all the same, but for rounding.
fn group_by_mix(take cells: List<Size>, mixes: [Mix]) -> List<List<Size>> {
  var groups: List<List<Size>> = [cells]
  for nutrient in Nutrient.all {
    groups = rounding.split_at_gaps(groups, cell => mixes[cell].level(nutrient), rounding.tolerance)
  }

  groups
}

// Puts each list of `alike` cells in the group of its first cell, and drops a group left empty.
fn follow_first(groups: [List<Size>], alike: [List<Size>], cell_count: Size) -> List<List<Size>> {
  var group_of = List.filled(cell_count, Size(0))
  for group, cells in groups {
    for cell in cells { group_of[cell] = group }
  }

  for cells in alike {
    first = cells.min() else panic("a group has cells")
    for cell in cells { group_of[cell] = group_of[first] }
  }

  var regrouped = List.filled(groups.size, List<Size>())
  for cell, group in group_of { regrouped[group].push(cell) }
  regrouped.retain(cells => not cells.is_empty())
  regrouped
}
