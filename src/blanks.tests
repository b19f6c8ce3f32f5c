import random
import ./pictures { grid_of, picture_of, rectangle, speckle_with_holes }

// Fills a picture in which a digit is a measured level, and a dash is a blank.
fn filled_picture(rows: [Str]) -> List<F64> {
  marks = rows.join("").bytes.filter(mark => mark != '.')
  filled(grid_of(rows), marks.map(mark => Level.of(F64(try mark.to_digit(10)))))
}

test "a blank is weighted by 1 / distance squared, from all if there are under four" {
  expect filled_picture(["0--5"]) == [0.0, 1.0, 4.0, 5.0]
  expect filled_picture(["--", "-7"]) == [7.0, 7.0, 7.0, 7.0]
}

test "distance is a straight line, even across outside cells" {
  expect filled_picture(["-.6", ".0."])[0] == 2.0
}

test "a fifth sample counts only if it's as near as the fourth" {
  expect filled_picture([".1..", "1-19", ".1.."])[2] == 1.0
  expect filled_picture(["7.7", "0-0", "7.7"])[3] == 3.5
  expect filled_picture(["..0..", "90-.5", "..0.."])[3] == 1.0
}

test "equal levels fill a field with exactly that level" {
  level: Level = each(0.1, 150.1, 999_999.99, 1_000_000.0, 5e-324)
  grid = rectangle(9, 7)
  entries = List.filled_by(63, cell => if cell % 11 == 0 { some(level) } else { none })
  expect filled(grid, entries).all(each => each == level)
}

// A blank comes from its four nearest samples and any others as near as the fourth, or from all if
// there are fewer. Each is returned as its squared distance and its level.
fn model_sources(width: Int, squares: [Int], entries: [Level?], square: Int) -> List<(Int, F64)> {
  var samples = List<(Int, F64)>()
  for cell, other in squares {
    (x, y) = (other % width - square % width, other / width - square / width)
    if entries[cell] is some(level) { samples.push((x * x + y * y, level)) }
  }

  distances = samples.map(sample => sample.0).sorted()
  samples.filter(sample => sample.0 <= distances[min(3, distances.size - 1)])
}

fn expect_same_as_model(seed: u64, width: Size, height: Size, one_in: Int) {
  var rng = random.new(seed)
  picture = speckle_with_holes(edit rng, width * height, 1)
  squares = List.filled_by(picture.size, at => at).filter(at => picture[at] is not none)
  sure = rng.below(squares.size)
  entries = List.filled_by(squares.size, cell => {
    if cell == sure or rng.below(one_in) == 0 { Level.of(rng.float() * 500.0) } else { none }
  })

  levels = filled(grid_of(picture_of(width, picture).map(row => row[..])), entries)
  expect levels.size == squares.size
  for cell, square in squares {
    if entries[cell] is some(level) {
      expect levels[cell] == level
      continue
    }

    sources = model_sources(width, squares, entries, square)
    mean = sources.sum(((distance, level)) => level / F64(distance))
      / sources.sum(((distance, _)) => 1.0 / F64(distance))

    // The model rounds in another order.
    expect (levels[cell] - mean).abs() < 1e-9
    expect sources.any(source => source.1 <= levels[cell])
    expect sources.any(source => source.1 >= levels[cell])
  }
}

type Side = Int where 1 <= it <= 16
type Rarity = Int where 1 <= it <= 30

test "fields with holes match the model" (seed: u64, width: Side, height: Side, one_in: Rarity) {
  expect_same_as_model(seed, width, height, one_in)
}

test "larger fields match the model, from a few samples to half" {
  (width, height) = each((45, 40), (600, 2), (1, 700))
  expect_same_as_model(1, width, height, each(2, 20, 300))
}
