// What a survey is warned of, in what order and in what words.
part proofs/warnings

import ./grid { Place }
import ./soil { Level, Nutrient }
import ./survey { JoinedLines, Readings, Survey }

// A reading that's so high that it may be a slip. It may also be a real hot spot, so it's kept.
data WildReading { nutrient: Nutrient, level: Level, place: Place, median: Level }

pub type Warnings { joined: List<JoinedLines>, wild: List<WildReading> }

pub fn Warnings.empty() -> Warnings { Warnings { joined: [], wild: [] } }

pub fn Warnings.of(survey: Survey) -> Warnings {
  Warnings {
    joined: survey.joined,
    wild: Nutrient.all.filter_map(nutrient => find_wild(survey.cells, nutrient)),
  }
}

// Writes a line for each warning, which begins with `prefix`.
pub fn Warnings.render(self, prefix: Str) -> Text {
  var text = ""
  for JoinedLines { first, last } in @joined {
    text += "{prefix}a quote joined lines {first} to {last}, so they were read as one\n"
  }

  for wild in @wild {
    text += "{prefix}{wild.nutrient.name} of {wild.level} at {wild.place}"
    text += " is more than four times the median of {wild.median}\n"
  }

  text
}

// Returns the nutrient's highest measured level, if that's more than four times their median.
fn find_wild(cells: Map<Place, Readings>, nutrient: Nutrient) -> WildReading? {
  claim (result is not none) == any level in measured_levels(cells, nutrient) {
    level > 4.0 * median(measured_levels(cells, nutrient))
  }

  // It names the highest level that was measured, and the first cell that has it.
  claim if result is some(wild) {
    wild.nutrient == nutrient
      and cells.get(wild.place) is some(own)
      and own.of(nutrient) == wild.level
      and every place, readings in cells {
        if readings.of(nutrient) is some(level) {
          level < wild.level or (level == wild.level and wild.place <= place)
        }
      }
  }

  levels = measured_levels(cells, nutrient)
  level = try levels.max()
  if not is_wild(level, levels) { return none }

  var first: Place? = none
  for place, readings in cells {
    invariant if first is some(found) {
      cells.get(found) is some(own) and own.of(nutrient) == level
    }

    invariant every other, own in cells {
      if not _rest.has(other) and own.of(nutrient) == level {
        first is some(found) and found <= other
      }
    }

    if readings.of(nutrient) == level { first = min(first else place, place) }
  }

  place = first else panic("the level came from a cell")
  WildReading { nutrient, level, place, median: median(levels) }
}

fn measured_levels(cells: Map<Place, Readings>, nutrient: Nutrient) -> List<Level> {
  claim every _, readings in cells {
    if readings.of(nutrient) is some(level) { result.has(level) }
  }

  cells.filter_map((_, readings) => readings.of(nutrient))
}

// With an even count, it's the higher of the middle two.
fn median(levels: [Level]) -> Level {
  require not levels.is_empty()

  levels.sorted()[levels.size / 2]
}

// Counting is quicker than sorting for the median.
fn is_wild(level: Level, levels: [Level]) -> Bool {
  require not levels.is_empty()
  claim result == (level > 4.0 * median(levels))

  spec ordered = levels.sorted()
  proof permutation_filter(ordered, levels, each => level > 4.0 * each)
  prove every at in 1..ordered.size {
    if level > 4.0 * ordered[at] { level > 4.0 * ordered[at - 1] }
  }

  proof count_reaches(ordered, levels.size / 2, each => level > 4.0 * each)
  levels.count(each => level > 4.0 * each) > levels.size / 2
}
