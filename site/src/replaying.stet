// The page keeps only a game's words, and gets the game back with `game.replay`. This file proves
// that it loses nothing that way. None of it is ever run.
import ./game { Game, replay }
import ./tiles { Tile }

// A reload gives the very same game.
pub proof fn its_words_give_a_game_back(played: Game) {
  claim replay(played.cake, played.words()) == played

  same_words_same_game(replay(played.cake, played.words()), played)
}

// Replaying one more word is the same as pouring it, whether or not it counts.
pub fn one_more_word_is_a_pour(cake: [Tile], words: [Text], word: Text) -> Bool {
  claim result

  var poured = replay(cake, words)
  _ = poured.pour(word)
  replayed = replay(cake, words + [word])
  proof same_words_same_game(replayed, poured)
  replayed == poured
}

// Dropping the last word gives the game as it was before that pour.
pub fn one_word_fewer_is_the_game_before(before: Game, word: Str) -> Bool {
  claim result

  var after = copy before
  if not after.pour(word) { return true }
  var words = after.words()
  _ = words.pop()
  undone = replay(after.cake, words)
  proof same_words_same_game(undone, before)
  undone == before
}

pub proof fn same_words_same_game(a: Game, b: Game) {
  require a.cake == b.cake and a.words() == b.words()
  claim a == b

  same_first_pours(a, b, a.pours.size)
}

pub proof fn same_first_pours(a: Game, b: Game, count: Int) {
  require 0 <= count <= min(a.pours.size, b.pours.size)
  require a.cake == b.cake and a.words()[..count] == b.words()[..count]
  claim a.pours[..count] == b.pours[..count]

  if count > 0 { same_first_pours(a, b, count - 1) }
}
