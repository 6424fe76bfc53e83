import ./tiles { from_rows }

// Writes each wave as its tiles' rows and columns, as in "00 | 10 11".
fn waves_of(rows: [Str], word: Str, glazed_rows: Int = 0) -> Text {
  cake = from_rows(rows)
  waves = spread(cake, cake.filter(tile => tile.row < glazed_rows), word)
  waves.map(wave => wave.map(tile => "{tile.row}{tile.column}").join(" ")).join(" | ")
}

test "a word splits into every stream that spells it" {
  expect waves_of(["jx", "aax", "mmmm"], "jam") == "00 | 10 11 | 20 21 22"
}

test "a stream that stalls keeps the tiles that it reached" {
  expect waves_of(["jxj", "axxa", "mxxxx"], "jam") == "00 02 | 10 13 | 20"
}

test "glaze runs along a row in both directions" {
  expect waves_of(["majam"], "jam") == "02 | 01 03 | 00 04"
}

test "glaze never runs uphill" { expect waves_of(["jm", "xax"], "jam") == "00 | 11 | " }

test "glaze doesn't skip a tile, or wrap round the end of a row" {
  expect waves_of(["jxa", "xxax"], "jam") == "00 |  | "
  expect waves_of(["xxj", "axxx"], "jam") == "02 |  | "
}

test "a double letter takes two tiles" {
  expect waves_of(["eg", "xxx"], "egg") == "00 | 01 | "
  expect waves_of(["eg", "xxg"], "egg") == "00 | 01 | 12"
}

test "a pour starts next to the glaze, and nowhere else" {
  expect waves_of(["xx", "jam", "xjam"], "jam") == " |  | "
  expect waves_of(["xx", "jam", "xjam"], "jam", glazed_rows: 1) == "10 | 11 | 12"
  expect waves_of(["xx", "jam", "xjam"], "jam", glazed_rows: 2) == "10 21 | 11 22 | 12 23"
}

test "an empty word goes nowhere" { expect spread(from_rows(["jam"]), [], "").is_empty() }
