import random
import ./baker { Order }
import ./game { Game }
import ./model
import ./tiles { Tile }

fn fewest(cake: [Tile], words: [Text], glazed: [Tile], limit: Size) -> Size? {
  var search = Search(mask.of(cake, cake), words.map(word => mask.spelling(cake, word)))
  search.fewest(mask.of(cake, glazed), limit)
}

// With so few letters, streams split and double back, and a word is often worth pouring twice.
test "the search agrees with a plain one, on small cakes of any letters" (seed: u32) {
  set_time_limit(120s)
  var rng = random.new(seed)
  letters = "aest".bytes + rng.sample("deilnor".bytes, rng.below(3))
  cake = tiles.from_rows(["...", "....", "....."])
    .map(tile => Tile { ..tile, letter: letters[rng.below(letters.size)] })

  words = model.words_on(cake)
  var played = Game(cake)
  for word in rng.sample(words, min(words.size, rng.below(4))) { _ = played.pour(word) }
  expect fewest(cake, words, played.glazed, cake.size) == model.pours_left(played, words)
}

//   A T
//  X A T
test "a cake that can't be finished has no fewest, and nor has one that's over the limit" {
  cake = tiles.from_rows(["at", "xat"])
  expect fewest(cake, ["at"], [], 5) is none
  expect fewest(cake, ["at", "ax"], [], 1) is none
  expect fewest(cake, ["at", "ax", "tat"], [], 2) == 2
}

test "glaze doesn't run from the end of a row into the start of the next" {
  cake = baker.bake(Order { tin: :grand, number: 1 }).cake()
  for wet in cake {
    for tile in cake {
      expect (mask.flow(mask.of(cake, [wet]), [mask.of(cake, [tile])]) != 0)
        == tile.is_fed_by([wet])
    }
  }
}
