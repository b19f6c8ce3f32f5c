// A slow, plain version of the rules for classes. It's written from NOTES.md and README.md, and
// calls none of the code.

// A cell's nitrogen, phosphorus and potassium.
pub type Levels = [F64; 3]

fn rescaled(field: [Levels]) -> List<Levels> {
  var points = copy field
  for nutrient in 0..3 {
    levels = field.map(cell => cell[nutrient]).sorted_by(level => level)
    (low, high) = (levels[0], levels[levels.size - 1])
    for edit point in points {
      point[nutrient] = if low == high { 0.0 } else { (point[nutrient] - low) / (high - low) }
    }
  }

  points
}

fn squared_distance(a: Levels, b: Levels) -> F64 {
  (x, y, z) = (a[0] - b[0], a[1] - b[1], a[2] - b[2])
  x * x + y * y + z * z
}

fn closest(point: Levels, centers: [Levels]) -> Size {
  centers.find_min_by(center => squared_distance(point, center)) else panic("no centers")
}

fn mean_of(points: [Levels], label_of: [Size], label: Size) -> Levels {
  var total = [0.0, 0.0, 0.0], count = 0.0
  for cell, point in points {
    if label_of[cell] != label { continue }
    for nutrient in 0..3 { total[nutrient] += point[nutrient] }
    count += 1.0
  }

  [total[0] / count, total[1] / count, total[2] / count]
}

// Runs exactly `rounds` rounds, since those after the last move change nothing.
pub fn model_classes(field: [Levels], count: Int, rounds: Int) -> List<Size> {
  points = rescaled(field)
  var label_of = List.filled(points.size, Size(0))
  for _ in 0..rounds {
    var centers = Set.of(label_of).keys().sorted().map(label => mean_of(points, label_of, label))
    while centers.size < count {
      farthest = points.max_by(point => squared_distance(point, centers[closest(point, centers)]))
        else panic("no cells")
      if centers.has(farthest) { break }
      centers.push(farthest)
    }

    label_of = points.map(point => closest(point, centers))
  }

  // The tests give this whole levels, so means that agree to nine places are equal.
  ranked = Set.of(label_of).keys().sorted_by(label => {
    mean = mean_of(points, label_of, label)
    [mean[0] + mean[1] + mean[2], mean[0], mean[1]].map(key => (key * 1e9).round())
  })

  label_of.map(label => ranked.find(label) else panic("every label is ranked"))
}
