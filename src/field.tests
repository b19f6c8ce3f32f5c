import random
import ./survey_file
import ./survey_text { header }

// A survey that has this many measured cells of each nutrient.
pub fn survey_with(nitrogen: Size, phosphorus: Size, potassium: Size) -> Source {
  :survey(PerNutrient { nitrogen, phosphorus, potassium })
}

fn surveyed(lines: Str) -> Field? { Field.surveyed(survey_file.read("{header}\n{lines}").cells) }

test "each nutrient is filled from its own samples, and cells are put in reading order" {
  field = surveyed("4,2,5,,\n1,2,0,30,\n2,2,,,\n2,1,,10,\n") else panic("it has levels")
  expect (field.grid.width, field.grid.height, field.grid.area) == (4, 2, 4)
  expect field.source == survey_with(2, 2, 0)
  expect field.mixes.map(mix => mix.nitrogen.to_fixed(3)) == ["1.429", "0.000", "1.000", "5.000"]
  expect field.mixes.map(mix => mix.phosphorus.to_fixed(3))
    == ["10.000", "30.000", "20.000", "17.143"]
}

test "only a nutrient with no measured level is blank, and 0 is a level" {
  field = surveyed("1,1,0,,\n2,1,,,7\n") else panic("it has levels")
  expect Nutrient.all.map(nutrient => field.source.is_blank(nutrient)) == [false, true, false]
  expect not Source.synthetic.is_blank(each(Nutrient.all))
}

test "a survey with no measured level makes no field" {
  expect surveyed(each("", "1,1,,,\n2,1, , ,\n")) is none
}

type Position = Int where 0 <= it <= 5

test "the order of a survey's cells changes nothing" (
  cells: List<(Position, Position, Readings)>,
  seed: u64,
) {
  listed = Map.of(cells, ((row, column, readings)) => (Place { row, column }, readings))
  var places = listed.keys(), rng = random.new(seed)
  rng.shuffle(edit places)
  expect Field.surveyed(Map.of(places, place => (place, listed[place]))) == Field.surveyed(listed)
}
