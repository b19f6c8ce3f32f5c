// A field that's ready to be zoned, from a seed or from a survey.
import ./blanks
import ./grid { Grid, Place }
import ./soil { Layers, Level, Mix, Nutrient, PerNutrient }
import ./survey { Readings }

// Where the levels came from. A survey has the number of cells in which each nutrient was measured.
pub type Source = synthetic | survey(sample_counts: PerNutrient<Size>)

// A nutrient that's blank throughout has a level of 0 in every cell. It doesn't vary, so it plays
// no part in the classes, but that level must never be shown.
fn Source.is_blank(self, nutrient: Nutrient) -> Bool {
  self is :survey(sample_counts) and sample_counts.of(nutrient) == 0
}

// Writes one of a mix's levels to two decimals, unless that nutrient is blank throughout.
pub fn Source.level_text(self, mix: Mix, nutrient: Nutrient) -> Text? {
  if @is_blank(nutrient) { none } else { mix.level(nutrient).to_fixed(2) }
}

pub data Field { grid: Grid, mixes: List<Mix>, source: Source }

pub fn Field.synthetic(grid: Grid, seed: u64, layers: Layers) -> Field {
  Field { grid, mixes: soil.generate(grid, seed, layers), source: :synthetic }
}

// The field has each place as a cell, in the same order, and no others. Each nutrient's levels are
// filled from its own readings, or else are blank throughout.
spec fn Field.is_made_from(self, places: [Place], readings: [Readings]) -> Bool {
  @grid.area == places.size
    and @mixes.size == places.size
    and (every cell, place in places { @grid.place(cell) == place })
    and @source is :survey(sample_counts)
    and is_layer(
      @mixes.map(mix => mix.nitrogen),
      sample_counts.nitrogen,
      @grid,
      readings.map(levels => levels.nitrogen),
    )
    and is_layer(
      @mixes.map(mix => mix.phosphorus),
      sample_counts.phosphorus,
      @grid,
      readings.map(levels => levels.phosphorus),
    )
    and is_layer(
      @mixes.map(mix => mix.potassium),
      sample_counts.potassium,
      @grid,
      readings.map(levels => levels.potassium),
    )
}

spec fn is_layer(levels: [F64], sample_count: Int, grid: Grid, entries: [Level?]) -> Bool {
  sample_count == entries.count(entry => entry is not none)
    and if sample_count == 0 {
      every level in levels { level == 0.0 }
    } else {
      blanks.is_filled(levels, grid, entries)
    }
}

// Returns none if no level was measured.
pub fn Field.surveyed(cells: Map<Place, Readings>) -> Field? {
  claim if result is some(field) {
    places = cells.keys().sorted()
    field.is_made_from(places, places.map(place => cells[place]))
  }

  claim (result is none) == every _, levels in cells {
    every nutrient: Nutrient { levels.of(nutrient) is none }
  }

  places = cells.keys().sorted()
  Field.of_readings(places, places.map(place => cells[place]))
}

// The order of a survey's cells never changes its field.
pub proof fn order_is_ignored(a: Map<Place, Readings>, b: Map<Place, Readings>) {
  require every place: Place { identical(a.get(place), b.get(place)) }
  claim if Field.surveyed(a) returns first and Field.surveyed(b) returns second {
    identical(first, second)
  }

  prove every place in b.keys().sorted() { a.keys().sorted().has(place) }

  same_members_sorted(a.keys().sorted(), b.keys().sorted(), (x, y) => x < y)
  prove identical(
    a.keys().sorted().map(place => a[place]),
    b.keys().sorted().map(place => b[place]),
  )
}

const all_blank = Readings { nitrogen: none, phosphorus: none, potassium: none }

fn Field.of_readings(places: [Place], readings: [Readings]) -> Field? {
  require places.size == readings.size
  claim if result is some(field) { field.is_made_from(places, readings) }
  claim (result is none) == every levels in readings {
    every nutrient: Nutrient { levels.of(nutrient) is none }
  }

  if readings.all(levels => levels == all_blank) { return none }

  grid = Grid.outlined(places)
  nitrogen = survey_layer(grid, readings, :nitrogen)
  phosphorus = survey_layer(grid, readings, :phosphorus)
  potassium = survey_layer(grid, readings, :potassium)
  mixes = List.filled_by(grid.area, cell => Mix {
    nitrogen: nitrogen.levels[cell],
    phosphorus: phosphorus.levels[cell],
    potassium: potassium.levels[cell],
  })

  // Each nutrient's levels can be read back from the mixes.
  prove identical(mixes.map(mix => mix.nitrogen), nitrogen.levels)
  prove identical(mixes.map(mix => mix.phosphorus), phosphorus.levels)
  prove identical(mixes.map(mix => mix.potassium), potassium.levels)
  Field {
    grid,
    mixes,
    source: :survey(PerNutrient {
      nitrogen: nitrogen.sample_count,
      phosphorus: phosphorus.sample_count,
      potassium: potassium.sample_count,
    }),
  }
}

// One nutrient's level in each cell, and how many of them were measured.
data SurveyLayer { levels: List<F64>, sample_count: Size }

fn survey_layer(grid: Grid, readings: [Readings], nutrient: Nutrient) -> SurveyLayer {
  require readings.size == grid.area
  claim result.levels.size == grid.area
  claim is_layer(
    result.levels,
    result.sample_count,
    grid,
    readings.map(levels => levels.of(nutrient)),
  )

  entries = readings.map(levels => levels.of(nutrient))
  sample_count = entries.count(entry => entry is not none)
  levels = if sample_count == 0 {
    List.filled(grid.area, 0.0)
  } else {
    blanks.filled(grid, entries)
  }

  SurveyLayer { levels, sample_count }
}
