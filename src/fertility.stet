// Groups cells into fertility classes by their nutrient mix.
import ./k_means
import ./ranking
import ./same_mix
import ./scale { Scale }
import ./soil { Mix }

pub type ClassCount = Int where it >= 1

// Returns each cell's class, from 0 for the poorest. There are fewer than `count` classes if the
// field doesn't have that many different mixes.
pub fn classify(mixes: [Mix], count: ClassCount) -> List<Size> {
  require not mixes.is_empty()
  claim result.size == mixes.size

  scale = Scale.of(mixes)
  points = mixes.map(mix => scale.point(mix))
  groups = same_mix.reunite(k_means.cluster(points, count), points, mixes, scale)

  var class_of = List.filled(mixes.size, Size(0))
  for class, group in ranking.from_poorest(groups, mixes, scale) {
    for cell in groups[group] { class_of[cell] = class }
  }

  class_of
}
