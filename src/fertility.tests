import random
import ./class_model { Levels, model_classes }
import ./field { Field }
import ./pictures { rectangle }
import ./survey_file

fn mixes_of(levels: [(Int, Int, Int)]) -> List<Mix> {
  levels.map(((n, p, k)) => Mix { nitrogen: F64(n), phosphorus: F64(p), potassium: F64(k) })
}

test "clear clusters are found, and ranked from the poorest" {
  mixes =
    mixes_of([(90, 91, 90), (10, 10, 11), (50, 52, 50), (11, 10, 10), (91, 90, 90), (50, 50, 49)])
  expect classify(mixes, 3) == [2, 0, 1, 0, 2, 1]
  expect classify(mixes, 1) == [0, 0, 0, 0, 0, 0]
}

test "equal totals of different nutrients are different classes" {
  classes = classify(mixes_of([(9, 0, 0), (0, 9, 0), (0, 0, 9), (9, 0, 0)]), 3)
  expect classes[0] == classes[3] and Set.of(classes).size == 3
}

test "potassium's large numbers don't drown out the others" {
  mixes = mixes_of([(1, 1, 100), (1, 1, 300), (2, 2, 110), (2, 2, 310)])
  expect classify(mixes, 2) == [0, 0, 1, 1]
}

test "a uniform field has one class" {
  expect classify(mixes_of([(5, 6, 7), (5, 6, 7)]), 4) == [0, 0]
}

test "mixes that barely differ still get classes of their own" {
  expect classify(mixes_of([(0, 0, 0), (1, 0, 0), (1_000_000, 0, 0)]), 3) == [0, 1, 2]
}

test "a nutrient with a tiny range counts as much as any other" {
  mixes = mixes_of([(1, 1, 100), (1, 1, 300), (2, 2, 110), (2, 2, 310)])
  expect classify(mixes.map(mix => mix / 1_000_000.0), 2) == [0, 0, 1, 1]
}

fn nitrogen_classes(levels: [F64], count: ClassCount) -> List<Size> {
  classify(levels.map(nitrogen => Mix { ..Mix.zero(), nitrogen }), count)
}

test "levels are the same within one part in 10^13, whatever their size" {
  level = each(1e-9, 0.01, 11.5, 400_000.0)
  near = level * (1.0 + 0.9e-13)
  apart = level * (1.0 + 3e-13)
  expect nitrogen_classes([level, near, apart, 2.0 * level], 9) == [0, 0, 1, 2]
  expect nitrogen_classes([level, near], 9) == [0, 0]
}

test "levels that are too tiny to be filled in exactly are all the same" {
  expect nitrogen_classes([1e-320, 2e-320, 0.0], 3) == [0, 0, 0]
}

test "a nutrient that only varies by rounding plays no part in the classes" {
  mixes = List.filled_by(4, cell => Mix {
    nitrogen: F64(cell),
    phosphorus: if cell % 2 == 0 { 0.3 } else { 0.1 + 0.2 },
    potassium: 0.0,
  })

  expect classify(mixes, 2) == nitrogen_classes([0.0, 1.0, 2.0, 3.0], 2)
}

test "a slope keeps its classes, even if each step is within the tolerance" {
  classes = nitrogen_classes(List.filled_by(2000, cell => 1000.0 + 5e-11 * F64(cell)), 4)
  expect Set.of(classes).size == 4 and classes.is_sorted()
}

type Amount = Int where 0 <= it <= 6
type FewClasses = Int where 1 <= it <= 9

test "there are as many classes as were asked for, or as there are different mixes" (
  first: (Amount, Amount, Amount),
  rest: List<(Amount, Amount, Amount)>,
  count: FewClasses,
) {
  var levels: List<(Int, Int, Int)> = [first]
  for each in rest { levels.push(each) }
  classes = classify(mixes_of(levels), count)
  expected = min(count, Set.of(levels).size)
  expect Set.of(classes).size == expected and classes.all(class => class < expected)
}

test "each cell of a generated field is nearest to its own class's mean" (
  seed: u64,
  count: FewClasses,
) {
  layer = soil.Layer { low: 10.0, high: 50.0, patch_size: 8 }
  field = rectangle(12, 9)
  mixes =
    soil.generate(field, seed, soil.Layers { nitrogen: layer, phosphorus: layer, potassium: layer })
  classes = classify(mixes, count)
  scale = Scale.of(mixes)
  points = mixes.map(mix => scale.point(mix))
  cells = List.filled_by(points.size, cell => Size(cell))
  means =
    List.filled_by(count, class => soil.mean(points, cells.filter(cell => classes[cell] == class)))
  expect means.map(mean => mean.total()).is_sorted()
  for cell, point in points {
    own = point.squared_distance(means[classes[cell]])
    expect means.all(mean => own <= point.squared_distance(mean))
  }
}

fn levels_of(mixes: [Mix]) -> List<Levels> {
  mixes.map(mix => [mix.nitrogen, mix.phosphorus, mix.potassium])
}

test "a field with many equal levels gets the model's classes" (
  first: (Amount, Amount, Amount),
  rest: List<(Amount, Amount, Amount)>,
  count: FewClasses,
) {
  var levels: List<(Int, Int, Int)> = [first]
  for each in rest { levels.push(each) }
  mixes = mixes_of(levels)
  expect classify(mixes, count) == model_classes(levels_of(mixes), count, 100)
}

test "a field that's slow to settle stops after exactly 100 rounds" {
  // On a long, even slope, the classes' edges creep along a few cells at a time.
  mixes = mixes_of(List.filled_by(1200, cell => (cell, 0, 0)))
  classes = classify(mixes, 12)
  rounds = each(99, 100, 101)
  expect (classes == model_classes(levels_of(mixes), 12, rounds)) == (rounds == 100)
}

// One nutrient's samples in a field of up to 5 x 5, as 0, 1 or 2 steps above its lowest level. Each
// has another opposite it, so that many blanks are equal.
fn draw_steps(edit rng: random.Rng, area: Size) -> List<Int?> {
  var steps: List<Int?> = List.filled(area, none)
  for _ in 0..=rng.below(3) {
    (cell, step) = (rng.below(area), rng.below(3))
    steps[cell] = step
    steps[area - 1 - cell] = if rng.below(2) == 0 { step } else { 2 - step }
  }

  steps
}

// A cell's steps by the rule for blanks, as an exact fraction in its lowest terms.
fn exact_steps(steps: [Int?], width: Size, cell: Size) -> (Int, Int) {
  if steps[cell] is some(step) { return (step, 1) }

  var samples = List<(Int, Int)>()
  for other, entry in steps {
    (x, y) = (other % width - cell % width, other / width - cell / width)
    if entry is some(step) { samples.push((x * x + y * y, step)) }
  }

  fourth = samples.sorted()[min(3, samples.size - 1)].0
  samples.retain(sample => sample.0 <= fourth)
  whole = 32 * 9 * 25 * 13 * 17  // Every squared distance in the field divides this.
  total = samples.sum(((distance, step)) => whole / distance * step)
  weights = samples.sum(((distance, _)) => whole / distance)
  (total / total.gcd(weights), weights / total.gcd(weights))
}

// The levels of the three steps, as they're typed.
const scales: List<[Str; 3]> = [
  ["10", "11.5", "13"],
  ["10.1", "11.7", "13.3"],
  ["0", "500000", "1000000"],
  ["999999.1", "999999.4", "999999.7"],
  ["0.001", "0.002", "0.003"],
]

fn expect_exact_mixes(edit rng: random.Rng, count: ClassCount) {
  (width, height) = (Size(1 + rng.below(5)), Size(1 + rng.below(5)))
  layers = List.filled_by(1 + rng.below(3), _ => draw_steps(edit rng, width * height))
  typed = layers.map(steps => {
    scale = scales[rng.below(scales.size)]
    steps.map(entry => if entry is some(step) { "{scale[step]}" } else { "" })
  })

  var file = "column,row,potassium,nitrogen,phosphorus\n"
  for cell in 0..width * height {
    levels = List.filled_by(3, at => if at < typed.size { "{typed[at][cell]}" } else { "" })
    file += "{cell % width + 1},{cell / width + 1},{levels.join(",")}\n"
  }

  surveyed = Field.surveyed(survey_file.read(file).cells) else panic("it has levels")
  classes = classify(surveyed.mixes, count)
  exact = List.filled_by(classes.size, cell => layers.map(steps => exact_steps(steps, width, cell)))
  expect Set.of(classes).size == min(count, Set.of(exact).size)
  for cell, mix in exact {
    first = exact.find(mix) else panic("it's in the list")
    expect classes[cell] == classes[first]
  }
}

test "cells of one mix share a class, and there's a class for each mix if enough are asked for" (
  seed: u64,
  count: FewClasses,
) {
  var rng = random.new(seed)
  for _ in 0..20 { expect_exact_mixes(edit rng, count) }
}

// A nutrient's lowest level and the size of its steps, in hundredths of a mg/kg.
const ladders = [(0, 100), (1010, 70), (15_000, 10), (0, 16_000_000), (99_999_990, 1)]

test "classes are ranked by their exact sums, then by nitrogen and then by phosphorus" (
  first: (Amount, Amount),
  rest: List<(Amount, Amount)>,
  seed: u64,
  count: FewClasses,
) {
  // Most cells have six steps in all, and each nutrient has a range of six, so most sums tie.
  var rng = random.new(seed), steps: List<[Int; 3]> = [[6, 0, 0], [0, 6, 0], [0, 0, 6]]
  for (n, p) in [first] + rest { steps.push([n, p, max(6 - n - p, 0)]) }
  rng.shuffle(edit steps)

  chosen = List.filled_by(3, _ => ladders[rng.below(ladders.size)])
  mixes = steps.map(cell => {
    levels = List.filled_by(3, at => F64(chosen[at].0 + chosen[at].1 * cell[at]) / 100.0)
    Mix { nitrogen: levels[0], phosphorus: levels[1], potassium: levels[2] }
  })

  classes = classify(mixes, count)
  members = List.filled_by(Set.of(classes).size, class => {
    List.filled_by(steps.size, cell => cell).filter(cell => classes[cell] == class)
  })

  for class in 1..members.size {
    (poorer, richer) = (members[class - 1], members[class])
    expect rank_key(steps, poorer, richer.size) < rank_key(steps, richer, poorer.size)
  }
}

// What a class is ranked by. To compare means exactly, each is multiplied by both classes' sizes.
fn rank_key(steps: [[Int; 3]], cells: [Int], other_size: Int) -> (Int, Int, Int) {
  totals = List.filled_by(3, at => other_size * cells.sum(cell => steps[cell][at]))
  (totals.sum(), totals[0], totals[1])
}

test "classes still tie when their means are taken over many cells" {
  mixes = mixes_of([(0, 70, 0), (10, 60, 0), (30, 40, 0), (60, 10, 0), (70, 0, 0)])
  many = List.filled_by(100_000, cell => mixes[cell % 5])
  expect classify(many, 5)[..5] == [0, 1, 2, 3, 4]
}

test "the least that a lab could report still ranks classes by their sums" {
  mixes = [
    Mix { nitrogen: 0.0, phosphorus: 1_000_000.0, potassium: 0.0 },
    Mix { nitrogen: 500_000.0, phosphorus: 499_999.999, potassium: 0.0 },
    Mix { nitrogen: 1_000_000.0, phosphorus: 0.0, potassium: 0.0 },
  ]

  expect classify(mixes, 3) == [1, 0, 2]
}
