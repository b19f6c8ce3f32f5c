// A field that's ready to be zoned, from a seed or from a survey.
import ./blanks
import ./grid { Grid, Place }
import ./soil { Layers, Mix, Nutrient }
import ./survey_file { Readings }

// Where the levels came from. A survey has the number of cells in which each nutrient was measured,
// in the order of `Nutrient.all`.
pub type Source = synthetic | survey(measured: [Size; 3])

// A nutrient that's blank throughout has a level of 0 in every cell. It doesn't vary, so it plays
// no part in the classes, but that level must never be shown.
fn Source.is_blank(self, nutrient: Nutrient) -> Bool {
  self is :survey(measured) and measured[Int(nutrient)] == 0
}

// Writes one of a mix's levels to two decimals, unless that nutrient is blank throughout.
pub fn Source.level_text(self, mix: Mix, nutrient: Nutrient) -> Text? {
  if @is_blank(nutrient) { none } else { mix.level(nutrient).to_fixed(2) }
}

pub data Field { grid: Grid, mixes: List<Mix>, source: Source }

pub fn Field.synthetic(grid: Grid, seed: u64, layers: Layers) -> Field {
  Field { grid, mixes: soil.generate(grid, seed, layers), source: :synthetic }
}

// Returns none if no level was measured.
pub fn Field.surveyed(cells: Map<Place, Readings>) -> Field? {
  places = cells.keys().sorted()
  readings = places.map(place => cells[place])
  if readings.all(levels => levels.all(level => level is none)) { return none }

  grid = Grid.outlined(places)
  nitrogen = survey_layer(grid, readings, :nitrogen)
  phosphorus = survey_layer(grid, readings, :phosphorus)
  potassium = survey_layer(grid, readings, :potassium)
  mixes = List.filled_by(grid.area, cell => Mix {
    nitrogen: nitrogen.levels[cell],
    phosphorus: phosphorus.levels[cell],
    potassium: potassium.levels[cell],
  })

  Field {
    grid,
    mixes,
    source: :survey([nitrogen.measured, phosphorus.measured, potassium.measured]),
  }
}

// One nutrient's level in each cell, and how many of them were measured.
data SurveyLayer { levels: List<F64>, measured: Size }

fn survey_layer(grid: Grid, readings: [Readings], nutrient: Nutrient) -> SurveyLayer {
  entries = readings.map(levels => levels[Int(nutrient)])
  measured = entries.count(entry => entry is not none)
  levels = if measured == 0 { List.filled(grid.area, 0.0) } else { blanks.filled(grid, entries) }
  SurveyLayer { levels, measured }
}
