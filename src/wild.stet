// Finds the readings that are so high that they may be slips. It can't tell a slip from a real hot
// spot, so they're only warned of.
import ./grid { Place }
import ./soil { Level, Nutrient }
import ./survey_file { Readings }

pub data WildReading { nutrient: Nutrient, level: Level, place: Place, median: Level }

pub WildReading is Shown {
  fn text(self) -> Text {
    "{@nutrient.name} of {@level} at {@place} is more than four times the median of {@median}"
  }
}

// Returns the nutrient's highest measured level, if that's more than four times their median.
pub fn find(cells: Map<Place, Readings>, nutrient: Nutrient) -> WildReading? {
  at = Int(nutrient)
  levels = cells.filter_map((_, readings) => readings[at])
  level = try levels.max()

  // It's over four times the median just if it's over four times most of the levels. So only a
  // nutrient that gets a warning has to be sorted.
  if levels.count(each => level > 4.0 * each) <= levels.size / 2 { return none }

  median = levels.sorted()[levels.size / 2]
  places = cells.filter_map((place, readings) => if readings[at] == level { place } else { none })
  place = places.min() else panic("the level came from a cell")
  WildReading { nutrient, level, place, median }
}
