// Nutrient levels, and the synthetic layers that they come from.
import random
import extra/perlin
import ./grid { Grid, Length }

pub type Nutrient = nitrogen | phosphorus | potassium

// A value for each nutrient, by name as in a Mix.
pub data PerNutrient<T: Copy> { nitrogen: T, phosphorus: T, potassium: T }

pub fn PerNutrient.of(self, nutrient: Nutrient) -> T {
  match nutrient {
    :nitrogen => @nitrogen
    :phosphorus => @phosphorus
    :potassium => @potassium
  }
}

// A level of each nutrient.
pub data Mix { nitrogen: F64, phosphorus: F64, potassium: F64 }
pub Mix is vector

pub fn Mix.zero() -> Mix { Mix { nitrogen: 0.0, phosphorus: 0.0, potassium: 0.0 } }

pub fn Mix.level(self, nutrient: Nutrient) -> F64 {
  match nutrient {
    :nitrogen => @nitrogen
    :phosphorus => @phosphorus
    :potassium => @potassium
  }
}

// Applies `f` to the two levels of each nutrient.
pub fn Mix.combine(self, other: Mix, f: fn(F64, F64) -> F64) -> Mix {
  Mix {
    nitrogen: f(@nitrogen, other.nitrogen),
    phosphorus: f(@phosphorus, other.phosphorus),
    potassium: f(@potassium, other.potassium),
  }
}

pub fn Mix.total(self) -> F64 { @nitrogen + @phosphorus + @potassium }

pub fn Mix.squared_distance(self, other: Mix) -> F64 {
  gap = self - other
  gap.combine(gap, (a, b) => a * b).total()
}

// In mg/kg, so a million is the whole of the soil.
pub type Level = F64 where 0.0 <= it <= 1_000_000.0

const default_patch_size = 20

// One nutrient's levels stay from `low` to `high`, and peak about every `patch_size` cells.
pub data Layer { low: Level, high: Level, patch_size: Length = default_patch_size }
  where low <= high

pub Layer is Shown {
  fn text(self) -> Text { "{@low}:{@high}:{@patch_size}" }
}

pub Layer is FromText {
  misfit = "must be LOW:HIGH[:PATCH], with 0 <= LOW <= HIGH <= 1000000 and a whole PATCH from 1"

  fn read(text: Str) -> Layer? {
    (first, rest) = text.cut(':')
    (second, third) = (try rest).cut(':')
    low = try Level.of(try first.to_float())
    high = try Level.of(try second.to_float())
    patch_size = if third is some(digits) {
      try Length.of(try digits.to_int())
    } else {
      default_patch_size
    }

    if low > high { return none }
    Layer { low, high, patch_size }
  }
}

pub data Layers { nitrogen: Layer, phosphorus: Layer, potassium: Layer }

// Returns each cell's mix.
pub fn generate(grid: Grid, seed: u64, layers: Layers) -> List<Mix> {
  claim result.size == grid.area

  // Each nutrient gets a seed of its own, or equal layers would rise and fall together.
  var seeds = random.new(seed)
  nitrogen = layers.nitrogen.noise(seeds.next())
  phosphorus = layers.phosphorus.noise(seeds.next())
  potassium = layers.potassium.noise(seeds.next())

  List.filled_by(grid.area, cell => {
    // This samples the middle of the cell, since the noise is the same for every seed at (0, 0).
    place = grid.place(cell)
    (x, y) = (F64(place.column) + 0.5, F64(place.row) + 0.5)
    Mix {
      nitrogen: layers.nitrogen.level(nitrogen.sample(x, y)),
      phosphorus: layers.phosphorus.level(phosphorus.sample(x, y)),
      potassium: layers.potassium.level(potassium.sample(x, y)),
    }
  })
}

// The second octave roughens the patches' outlines, as in real soil.
fn Layer.noise(self, seed: u64) -> perlin.Noise {
  perlin.Noise { grid_spacing: F64(@patch_size), seed, octaves: 2, gain: 0.35 }
}

// Stretches noise, which is from -1 to 1, over the layer's range.
fn Layer.level(self, noise: F64) -> F64 { @low + (@high - @low) * (noise + 1.0) / 2.0 }

// Averages each nutrient over some of the cells.
pub fn mean(mixes: [Mix], cells: [Size]) -> Mix {
  require not cells.is_empty()
  claim identical(result, level_sums(mixes, cells) / F64(cells.size))

  var total = Mix.zero()
  for at, cell in cells {
    invariant identical(total, level_sums(mixes, cells[..at]))

    total += mixes[cell]
  }

  total / F64(cells.size)
}

// Each nutrient's levels in just these cells, added up.
pub spec fn level_sums(mixes: [Mix], cells: [Size]) -> Mix {
  Mix {
    nitrogen: cells.sum(cell => mixes[cell].nitrogen),
    phosphorus: cells.sum(cell => mixes[cell].phosphorus),
    potassium: cells.sum(cell => mixes[cell].potassium),
  }
}
