import ./tiles { from_rows }

//   J A J
//  A M X R
// T E A X S
const cake = from_rows(["jaj", "amxr", "teaxs"])

fn letters(tiles: [Tile]) -> Text { tiles.map(tile => "{Char(tile.letter)}").join("") }

test "a pour covers every tile that its streams enter" {
  var game = Game(cake)
  expect game.pour("jar") == false
  expect game.pour("jam")
  expect letters(game.glazed) == "jajam"
}

test "a pour that stalls doesn't count" {
  preview = Game(cake).preview("jazz")
  expect preview.refusal() == :stalled and preview.letters_spelled() == 2
}

test "letters that aren't a built-in word don't count" {
  for text in ["", "j", "jamx"] { expect Game(cake).preview(text).refusal() == :not_a_word }
}

test "a word can't be poured again unless it covers something new" {
  expect replay(cake, ["jam"]).preview("jam").refusal() == :nothing_new
}

test "later glaze runs over earlier glaze, and takes only the bare tiles" {
  game = replay(cake, ["jam", "mate"])
  expect game.pours.map(pour => letters(pour.fresh)) == ["jajam", "tea"]
}

test "a word can start on the last tile of an earlier one" {
  game = replay(from_rows(["ma", "xxt", "xxox"]), ["mat", "to"])
  expect game.pours.map(pour => letters(pour.fresh)) == ["mat", "o"]
}

test "a replay skips the words that don't count" {
  expect replay(cake, ["tea", "jam", "jam", "JAM", "", "tea"]).words() == ["jam", "tea"]
}

test "a cake is finished when its last tile is glazed" {
  small = from_rows(["ja", "tam"])
  expect not replay(small, ["jam"]).is_finished()
  expect replay(small, ["jam", "mat"]).is_finished()
}
