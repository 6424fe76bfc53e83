// A cake and the pours that have been made on it.
import ./dictionary
import ./flow { Wave, is_flow, later_letters_change_nothing, reaches }
import ./tiles { Tile, are_neighbors }

// What a word does to a cake. The same record is the preview, and then the history.
pub type Pour {
  pub readonly word: Text,
  // The tiles that were glazed before this pour.
  pub readonly source: List<Tile>,
  pub readonly waves: List<Wave>,
  // The bare tiles that it covers. It may run over glazed ones too.
  pub readonly fresh: List<Tile>,
}

pub type Refusal = stalled | not_a_word | nothing_new

// How many of the word's letters the longest stream spells.
pub fn Pour.letters_spelled(self) -> Int { @waves.count(wave => not wave.is_empty()) }

// Whether the glaze would run into this tile, if its letter were added to the word.
pub fn Pour.can_enter(self, tile: Tile) -> Bool {
  last_wave = @waves.last() else return tile.is_fed_by(@source)
  last_wave.any(wet => wet.runs_into(tile))
}

// Says why this pour wouldn't count, or none if it would.
pub fn Pour.refusal(self) -> Refusal? {
  last_wave = @waves.last() else return :not_a_word
  if last_wave.is_empty() { return :stalled }
  if not dictionary.has(@word) { return :not_a_word }
  if @fresh.is_empty() { :nothing_new } else { none }
}

pub type Game {
  pub readonly cake: List<Tile>,
  pub readonly pours: List<Pour>,
  pub readonly glazed: List<Tile>,
}
  // All the glaze came from the pours, and each of those kept the rules when it was made.
  claim @glazed == @pours.flat_map(pour => pour.fresh)
  claim every i, pour in @pours {
    pour.source == @pours[..i].flat_map(earlier => earlier.fresh)
  }
  claim every pour in @pours {
    is_faithful(@cake, pour) and counts(@cake, pour.source, pour.word)
  }
  // Glaze is never cut off from the top, which is why a word can start on any of it.
  claim every tile in @glazed { @cake.has(tile) and tile.is_fed_by(@glazed) }
  // No tile is glazed twice, so a game never needs more colors than its cake has tiles.
  claim @pours.size <= @glazed.size and @glazed.size == @cake.count(tile => @glazed.has(tile))
  // Its words are all that has to be saved.
  claim @glazed == glaze_of(@cake, @pours.map(pour => pour.word))
  claim @pours.map(pour => pour.word) == words_that_count(@cake, @pours.map(pour => pour.word))
  claim every pour in @pours { is_in_order(@cake, pour) }

pub fn Game.new(take cake: List<Tile>) -> Game { Game { cake, pours: [], glazed: [] } }

// Pours each of the words in turn, and skips any that don't count.
pub fn replay(take cake: List<Tile>, words: [Text]) -> Game {
  claim result.cake == old cake
  claim result.words() == words_that_count(old cake, words)
  claim result.glazed == glaze_of(old cake, words)

  var game = Game(cake)
  for at, word in words {
    invariant game.cake == old cake
    invariant game.words() == words_that_count(old cake, words[..at])
    invariant game.glazed == glaze_of(old cake, words[..at])

    _ = game.pour(word)
  }

  game
}

pub fn Game.words(self) -> List<Text> { @pours.map(pour => pour.word) }

pub fn Game.bare_count(self) -> Int {
  claim result == @cake.size - @glazed.size and (result == 0) == @is_finished()

  @cake.count(tile => not @glazed.has(tile))
}

pub fn Game.is_finished(self) -> Bool { @cake.all(tile => @glazed.has(tile)) }

pub fn Game.preview(self, word: Str) -> Pour {
  claim result.word == word and result.source == @glazed and is_faithful(@cake, result)
  claim is_in_order(@cake, result)
  claim (result.refusal() is none) == counts(@cake, @glazed, word)

  waves = flow.spread(@cake, @glazed, word)
  fresh = @cake.filter(tile => waves.any(wave => wave.has(tile)) and not @glazed.has(tile))
  pour = Pour { word, source: @glazed, waves, fresh }
  proof refusal_is_right(@cake, pour)
  pour
}

// Returns false, and changes nothing, if the pour doesn't count.
pub fn Game.pour(edit self, word: Str) -> Bool {
  claim result == counts(@cake, old @glazed, word)
  claim @cake == old @cake
  claim if not result { identical(self, old self) }

  // The pour covers exactly what its preview marked.
  claim if result { @pours == old @pours + [old @preview(word)] }
  claim if result { @glazed == old @glazed + old @preview(word).fresh }

  // A pour is never wasted, never lands off the cake, and never takes a tile from an earlier one.
  claim if result { @glazed.size > old @glazed.size }
  claim every tile in @glazed[old @glazed.size..] {
    @cake.has(tile) and not (old @glazed).has(tile)
  }

  pour = @preview(word)
  if pour.refusal() is not none { return false }
  @glazed.extend(pour.fresh)
  @pours.push(pour)
  true
}

// A word starts in the top row, or on, beside or below any glaze, and nowhere else.
pub proof fn where_a_word_starts(game: Game, word: Str, tile: Tile) {
  require word.size > 0 and game.cake.has(tile) and tile.letter == word[0]
  claim game.preview(word).waves[0].has(tile)
    == (tile.row == 0
      or game.glazed.has(tile)
      or any wet in game.glazed { are_neighbors(wet, tile) and wet.row <= tile.row })
}

// Tapping a tile goes on with the word exactly when the glaze would then enter that tile.
pub proof fn can_enter_looks_one_letter_ahead(game: Game, word: Str, longer: Str, tile: Tile) {
  require game.cake.has(tile) and longer.bytes == word.bytes + [tile.letter]
  claim game.preview(word).can_enter(tile)
    == reaches(game.cake, game.glazed, longer, word.size, tile)

  if word.size > 0 {
    later_letters_change_nothing(game.cake, game.glazed, word, longer, word.size - 1)
  }
}

// A pour counts if it's a built-in word, some stream spells all of it, and it covers a bare tile.
pub spec fn counts(cake: [Tile], glazed: [Tile], word: Str) -> Bool {
  dictionary.has(word)
    and any tile in cake { reaches(cake, glazed, word, word.size - 1, tile) }
    and any tile in cake { covers(cake, glazed, word, tile) }
}

pub spec fn covers(cake: [Tile], glazed: [Tile], word: Str, tile: Tile) -> Bool {
  not glazed.has(tile) and any step in 0..word.size { reaches(cake, glazed, word, step, tile) }
}

// The tiles that are glazed once each of these words has been tried in turn.
pub spec fn glaze_of(cake: [Tile], words: [Text]) -> [Tile] {
  word = words.last() else return []
  glazed = glaze_of(cake, words[..words.size - 1])
  if not counts(cake, glazed, word) { return glazed }
  glazed + cake.filter(tile => covers(cake, glazed, word, tile))
}

pub spec fn words_that_count(cake: [Tile], words: [Text]) -> [Text] {
  claim result.size <= words.size

  word = words.last() else return []
  earlier = words[..words.size - 1]
  if not counts(cake, glaze_of(cake, earlier), word) { return words_that_count(cake, earlier) }
  words_that_count(cake, earlier) + [word]
}

// Whether the record lists its tiles in the cake's order, which leaves one way to write it.
pub spec fn is_in_order(cake: [Tile], pour: Pour) -> Bool {
  pour.fresh == cake.filter(tile => covers(cake, pour.source, pour.word, tile))
    and every step, wave in pour.waves {
      wave == cake.filter(tile => reaches(cake, pour.source, pour.word, step, tile))
    }
}

// Whether the record says just what its word does.
pub spec fn is_faithful(cake: [Tile], pour: Pour) -> Bool {
  is_flow(cake, pour.source, pour.word, pour.waves) and every tile: Tile {
    pour.fresh.has(tile) == covers(cake, pour.source, pour.word, tile)
  }
}

proof fn refusal_is_right(cake: [Tile], pour: Pour) {
  require is_faithful(cake, pour)
  claim (pour.refusal() is none) == counts(cake, pour.source, pour.word)

  if pour.waves.last() is some(wave) and wave.first() is some(tile) {
    prove wave.has(tile)
      and reaches(cake, pour.source, pour.word, pour.word.size - 1, tile)
      and cake.has(tile)
  }
}
