import ./pictures { rectangle }

const layer = Layer { low: 10.0, high: 50.0, patch_size: 20 }
const alike = Layers { nitrogen: layer, phosphorus: layer, potassium: layer }

fn field(seed: u64, layers: Layers) -> List<Mix> { generate(rectangle(30, 20), seed, layers) }

test "a seed repeats its field, and another seed doesn't" {
  expect field(1, alike) == field(1, alike)
  expect field(1, alike) != field(2, alike)
}

test "every bit of a seed changes every nutrient's layer" {
  (usual, other) = (field(0, alike), field(u64(1) << each(0..64), alike))
  expect other.map(mix => mix.nitrogen) != usual.map(mix => mix.nitrogen)
  expect other.map(mix => mix.phosphorus) != usual.map(mix => mix.phosphorus)
  expect other.map(mix => mix.potassium) != usual.map(mix => mix.potassium)
}

test "equal layers still vary independently" {
  expect field(1, alike).all(mix => {
    mix.nitrogen != mix.phosphorus
      and mix.phosphorus != mix.potassium
      and mix.potassium != mix.nitrogen
  })
}

test "each nutrient stays in its own layer's range" (seed: u64, layers: Layers) {
  for mix in field(seed, layers) {
    expect layers.nitrogen.low <= mix.nitrogen <= layers.nitrogen.high
    expect layers.phosphorus.low <= mix.phosphorus <= layers.phosphorus.high
    expect layers.potassium.low <= mix.potassium <= layers.potassium.high
  }
}

test "levels change gradually, and cover most of their range" {
  levels = field(each(1, 2, 3), alike).map(mix => mix.nitrogen)
  for cell, level in levels {
    if cell % 30 > 0 { expect (level - levels[cell - 1]).abs() < 8.0 }
    if cell >= 30 { expect (level - levels[cell - 30]).abs() < 8.0 }
  }

  expect levels.any(level => level < 20.0) and levels.any(level => level > 40.0)
}

test "a layer's peaks are about its patch size apart, however long the field is" {
  patch_size = each(10, 100, 1000)
  long = Layer { ..layer, patch_size }
  (width, height) = each((40 * patch_size, 1), (1, 40 * patch_size))
  strip = rectangle(width, height)
  levels = generate(strip, 1, Layers { ..alike, nitrogen: long }).map(mix => mix.nitrogen)
  rises = List.filled_by(levels.size - 1, at => at).count(at => levels[at] < 30.0 <= levels[at + 1])
  expect 20 <= rises <= 60
}

test "a mean of many cells counts them all" {
  mixes = List.filled_by(20_001, at => Mix { nitrogen: F64(at), phosphorus: 1.0, potassium: 0.0 })
  expect mean(mixes, List.filled_by(mixes.size, cell => Size(cell)))
    == Mix { nitrogen: 10_000.0, phosphorus: 1.0, potassium: 0.0 }
}

test "a mean takes each nutrient apart, and only the listed cells" {
  mixes = [
    Mix { nitrogen: 1.0, phosphorus: 10.0, potassium: 100.0 },
    Mix { nitrogen: 9.0, phosphorus: 9.0, potassium: 9.0 },
    Mix { nitrogen: 2.0, phosphorus: 30.0, potassium: 400.0 },
  ]

  expect mean(mixes, [0, 2]) == Mix { nitrogen: 1.5, phosphorus: 20.0, potassium: 250.0 }
}

test "a layer is read from its text" {
  expect Layer.read("10:50:20") == layer
  expect Layer.read("0:1000000:1") == Layer { low: 0.0, high: 1_000_000.0, patch_size: 1 }
  expect Layer.read("2.5:2.5") == Layer { low: 2.5, high: 2.5, patch_size: 20 }
  expect Layer.read(
    each(
      "",
      "5",
      "5:",
      "9:1",
      "-1:5",
      "0:1000001",
      "nan:5",
      "1:inf",
      "1:5:",
      "1:5:0",
      "1:5:2.5",
      "1:5:2:2",
    )
  ) is none
}

test "a layer reads back as it prints" (printed: Layer) {
  expect Layer.read("{printed}") == printed
}
