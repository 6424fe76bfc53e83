// A cake together with a known way to cover it.
import ./flow { more_glaze_only_helps, reaches }
import ./game { Game, Pour, counts, covers, glaze_of, is_faithful, words_that_count }
import ./tiles { Tile }

// The page only plays cakes that it gets from a Recipe, so each has a complete covering.
pub type Recipe { pub readonly solution: Game }
  claim every tile in @solution.cake { @solution.glazed.has(tile) }

// Returns none if these words leave a tile bare.
pub fn Recipe.of(cake: [Tile], words: [Text]) -> Recipe? {
  claim (result is not none) == is_covering(cake, words)
  claim if result is some(recipe) {
    recipe.solution.cake == cake and recipe.solution.words() == words_that_count(cake, words)
  }

  solution = game.replay(cake, words)
  if solution.is_finished() { Recipe { solution } } else { none }
}

pub spec fn is_covering(cake: [Tile], words: [Text]) -> Bool {
  every tile in cake { glaze_of(cake, words).has(tile) }
}

// The number of pours that the baker needs.
pub fn Recipe.par(self) -> Size { @solution.pours.size }

// The first of the baker's words that still has a tile to cover. However the player has poured so
// far, this word counts, so nobody is ever stuck.
pub fn Recipe.next_word(self, glazed: [Tile]) -> Text? {
  claim (result is none) == every tile in @solution.cake { glazed.has(tile) }
  claim if result is some(word) { counts(@solution.cake, glazed, word) }

  // Every tile belongs to one of the baker's pours.
  prove every tile in @solution.cake {
    any pour in @solution.pours { pour.fresh.has(tile) }
  }

  at = try @solution.pours.find_where(pour => pour.fresh.any(tile => not glazed.has(tile)))
  proof still_counts(@solution.cake, @solution.pours[at], glazed)
  @solution.pours[at].word
}

proof fn still_counts(cake: [Tile], pour: Pour, glazed: [Tile]) {
  require is_faithful(cake, pour) and counts(cake, pour.source, pour.word)
  require every wet in pour.source { glazed.has(wet) }
  require any tile in pour.fresh { not glazed.has(tile) }
  claim counts(cake, glazed, pour.word)

  prove every step in 0..pour.word.size {
    every tile in cake {
      if reaches(cake, pour.source, pour.word, step, tile) {
        reaches(cake, glazed, pour.word, step, tile)
      }
    }
  } by {
    more_glaze_only_helps(cake, pour.source, glazed, pour.word, step, tile)
  }
}
