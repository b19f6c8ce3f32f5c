import ./grid
import ./k_means { Levels, model_classes }

fn mixes_of(levels: [(Int, Int, Int)]) -> List<Mix> {
  levels.map(((n, p, k)) => Mix { nitrogen: F64(n), phosphorus: F64(p), potassium: F64(k) })
}

test "clear clusters are found, and ranked from the poorest" {
  mixes =
    mixes_of([(90, 91, 90), (10, 10, 11), (50, 52, 50), (11, 10, 10), (91, 90, 90), (50, 50, 49)])
  expect classify(mixes, 3) == [2, 0, 1, 0, 2, 1]
  expect classify(mixes, 1) == [0, 0, 0, 0, 0, 0]
}

test "equal totals of different nutrients are different classes" {
  classes = classify(mixes_of([(9, 0, 0), (0, 9, 0), (0, 0, 9), (9, 0, 0)]), 3)
  expect classes[0] == classes[3] and Set.of(classes).size == 3
}

test "potassium's large numbers don't drown out the others" {
  mixes = mixes_of([(1, 1, 100), (1, 1, 300), (2, 2, 110), (2, 2, 310)])
  expect classify(mixes, 2) == [0, 0, 1, 1]
}

test "a uniform field has one class" {
  expect classify(mixes_of([(5, 6, 7), (5, 6, 7)]), 4) == [0, 0]
}

test "mixes that barely differ still get classes of their own" {
  expect classify(mixes_of([(0, 0, 0), (1, 0, 0), (1_000_000, 0, 0)]), 3) == [0, 1, 2]
}

test "a nutrient with a tiny range counts as much as any other" {
  mixes = mixes_of([(1, 1, 100), (1, 1, 300), (2, 2, 110), (2, 2, 310)])
  expect classify(mixes.map(mix => mix / 1_000_000.0), 2) == [0, 0, 1, 1]
}

type Amount = Int where 0 <= it <= 6
type FewClasses = Int where 1 <= it <= 9

test "there are as many classes as were asked for, or as there are different mixes" (
  first: (Amount, Amount, Amount),
  rest: List<(Amount, Amount, Amount)>,
  count: FewClasses,
) {
  var levels: List<(Int, Int, Int)> = [first]
  for each in rest { levels.push(each) }
  classes = classify(mixes_of(levels), count)
  expected = min(count, Set.of(levels).size)
  expect Set.of(classes).size == expected and classes.all(class => class < expected)
}

test "each cell of a generated field is nearest to its own class's mean" (
  seed: u64,
  count: FewClasses,
) {
  layer = soil.Layer { low: 10.0, high: 50.0, patch_size: 8 }
  field = grid.Grid.of(12, 9) else panic("too large")
  mixes =
    soil.generate(field, seed, soil.Layers { nitrogen: layer, phosphorus: layer, potassium: layer })
  classes = classify(mixes, count)
  points = normalized(mixes)
  cells = List.filled_by(points.size, cell => Size(cell))
  means =
    List.filled_by(count, class => soil.mean(points, cells.filter(cell => classes[cell] == class)))
  expect means.map(mean => mean.total()).is_sorted()
  for cell, point in points {
    own = point.squared_distance(means[classes[cell]])
    expect means.all(mean => own <= point.squared_distance(mean))
  }
}

fn levels_of(mixes: [Mix]) -> List<Levels> {
  mixes.map(mix => [mix.nitrogen, mix.phosphorus, mix.potassium])
}

test "a field with many equal levels gets the model's classes" (
  first: (Amount, Amount, Amount),
  rest: List<(Amount, Amount, Amount)>,
  count: FewClasses,
) {
  var levels: List<(Int, Int, Int)> = [first]
  for each in rest { levels.push(each) }
  mixes = mixes_of(levels)
  expect classify(mixes, count) == model_classes(levels_of(mixes), count, 100)
}

test "a field that's slow to settle stops after exactly 100 rounds" {
  // On a long, even slope, the classes' edges creep along a few cells at a time.
  mixes = mixes_of(List.filled_by(1200, cell => (cell, 0, 0)))
  classes = classify(mixes, 12)
  rounds = each(99, 100, 101)
  expect (classes == model_classes(levels_of(mixes), 12, rounds)) == (rounds == 100)
}
