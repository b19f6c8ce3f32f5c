import random
import ./pictures { picture_of, speckle_with_holes, zoning_of }
import ./zoning_model { ModelMerge, model_zones }

// Returns each merge as the zone that went and the zone that took it.
fn merges_of(rows: [Str], min_area: Int) -> List<(Size, Size)> {
  var zoning = zoning_of(rows)
  merge_undersized(edit zoning, min_area).map(merge => (merge.zone, merge.chosen.neighbor))
}

test "the longest border beats a lower number and a larger area" {
  expect merges_of(["aaaaa", "aacaa", "abbba", "abdba"], 2).has((3, 2))
  expect merges_of(["aaaaa", "aaaaa", "abcba", "abbba"], 2) == [(2, 1)]
}

test "a tie goes to the lowest number, whatever the areas" {
  expect merges_of(["aabccc"], 2) == [(1, 0)]
  expect merges_of(["aaabcc"], 2) == [(1, 0)]
}

test "the smallest zone goes first, and may lift its neighbor to the minimum" {
  expect merges_of(["aabccc"], 3) == [(1, 0)]
}

test "a zone that has grown is merged again while it's undersized" {
  expect merges_of(["abcccc"], 3) == [(0, 1), (1, 2)]
}

test "a zone of exactly the minimum area stays" { expect merges_of(["aabb"], 2).is_empty() }

test "a field that's smaller than the minimum ends as one zone" {
  var zoning = zoning_of(["ab", "cd"])
  expect merge_undersized(edit zoning, 5).size == 3
  expect zoning.zone_of == [1, 1, 1, 1]
  expect merges_of(["a"], 5).is_empty()
}

fn expect_same_as_model(width: Size, squares: [Size?], min_area: Int) {
  var zoning = zoning_of(picture_of(width, squares).map(row => row[..]))
  log = merge_undersized(edit zoning, min_area).map(merge => ModelMerge {
    zone: merge.zone,
    area: merge.area,
    into: merge.chosen.neighbor,
    into_area: merge.chosen_area,
    borders: merge.borders.map(border => (Int(border.neighbor), border.length)).sorted(),
  })

  model = model_zones(width, squares, min_area)
  expect log == model.log
  expect zoning.zone_of == model.zone_of
}

test "every 3 by 3 field of two classes matches the model" {
  for pattern in 0..512 {
    class_of = List.filled_by(9, cell => some(Size((pattern >> cell) & 1)))
    for min_area in 1..=10 { expect_same_as_model(3, class_of, min_area) }
  }
}

type Side = Int where 1 <= it <= 10
type FewClasses = Int where 1 <= it <= 4

test "speckled fields match the model" (
  seed: u64,
  width: Side,
  height: Side,
  classes: FewClasses,
  min_area: u8,
) {
  var rng = random.new(seed)
  expect_same_as_model(
    width,
    List.filled_by(width * height, _ => some(Size(rng.below(classes)))),
    min_area,
  )
}

test "speckled fields with holes match the model" (
  seed: u64,
  width: Side,
  height: Side,
  min_area: u8,
) {
  var rng = random.new(seed)
  expect_same_as_model(width, speckle_with_holes(edit rng, width * height, 3), min_area)
}
