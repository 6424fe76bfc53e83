import random
import ./tiles { from_rows }

// Writes each wave as its tiles' rows and columns, as in "00 | 10 11".
fn waves_of(rows: [Str], word: Str, glazed_rows: Int = 0) -> Text {
  cake = from_rows(rows)
  waves = spread(cake, cake.filter(tile => tile.row < glazed_rows), word)
  waves.map(wave => wave.map(tile => "{tile.row}{tile.column}").join(" ")).join(" | ")
}

test "a word splits into every stream that spells it" {
  expect waves_of(["jx", "aax", "mmmm"], "jam") == "00 | 10 11 | 20 21 22"
}

test "a stream that stalls keeps the tiles that it reached" {
  expect waves_of(["jxj", "axxa", "mxxxx"], "jam") == "00 02 | 10 13 | 20"
}

test "glaze runs along a row in both directions" {
  expect waves_of(["majam"], "jam") == "02 | 01 03 | 00 04"
}

test "glaze never runs uphill" { expect waves_of(["jm", "xax"], "jam") == "00 | 11 | " }

test "glaze doesn't skip a tile, or wrap round the end of a row" {
  expect waves_of(["jxa", "xxax"], "jam") == "00 |  | "
  expect waves_of(["xxj", "axxx"], "jam") == "02 |  | "
}

test "a double letter takes two tiles" {
  expect waves_of(["eg", "xxx"], "egg") == "00 | 01 | "
  expect waves_of(["eg", "xxg"], "egg") == "00 | 01 | 12"
}

test "a pour starts next to the glaze, and nowhere else" {
  expect waves_of(["xx", "jam", "xjam"], "jam") == " |  | "
  expect waves_of(["xx", "jam", "xjam"], "jam", glazed_rows: 1) == "10 | 11 | 12"
  expect waves_of(["xx", "jam", "xjam"], "jam", glazed_rows: 2) == "10 21 | 11 22 | 12 23"
}

test "an empty word goes nowhere" { expect spread(from_rows(["jam"]), [], "").is_empty() }

// A slow model, which walks each path by itself, and finds neighbors by how far apart they are.
fn walk(cake: [Tile], from: Tile, rest: [u8], edit wet: Set<(Int, Tile)>) {
  wet.add((rest.size, from))
  letter = rest.first() else return
  for tile in cake {
    if tile.letter == letter and is_one_step(from, tile) { walk(cake, tile, rest[1..], edit wet) }
  }
}

fn is_one_step(from: Tile, to: Tile) -> Bool {
  down = F64(to.row) - F64(from.row)
  across = F64(to.column) - F64(from.column) - down / 2.0
  down >= 0.0 and across.hypot(down * 0.866).is_near(1.0, 0.01)
}

// With only three letters, most words split many times.
test "the waves hold just the tiles that a walk down every path finds" (seed: u32) {
  var rng = random.new(seed), cake = from_rows(["...", "....", ".....", "......"])
  for edit tile in cake { tile.letter = 'a' + u8(rng.below(3)) }
  word = List.filled_by(1 + rng.below(6), _ => 'a' + u8(rng.below(3)))
  glazed = rng.sample(cake, rng.below(5))

  var walked = Set<(Int, Tile)>(), flowed = Set<(Int, Tile)>()
  for tile in cake {
    is_start = tile.row == 0 or glazed.any(wet => is_one_step(wet, tile))
    if is_start and tile.letter == word[0] { walk(cake, tile, word[1..], edit walked) }
  }

  for step, wave in spread(cake, glazed, word) {
    for tile in wave { flowed.add((word.size - 1 - step, tile)) }
  }

  expect flowed == walked
}
