// A cake together with a known way to cover it.
import ./game { Game, glaze_of, words_that_count }
import ./tiles { Tile }

// The page only plays cakes that it gets from a Recipe, so each has a complete covering.
pub type Recipe { pub readonly solution: Game }
  claim every tile in @solution.cake { @solution.glazed.has(tile) }

// Returns none if these words leave a tile bare.
pub fn Recipe.of(cake: [Tile], words: [Text]) -> Recipe? {
  claim (result is not none) == is_covering(cake, words)
  claim if result is some(recipe) {
    recipe.cake() == cake and recipe.solution.words() == words_that_count(cake, words)
  }

  solution = game.replay(cake, words)
  if solution.is_finished() { Recipe { solution } } else { none }
}

pub spec fn is_covering(cake: [Tile], words: [Text]) -> Bool {
  every tile in cake { glaze_of(cake, words).has(tile) }
}

pub fn Recipe.cake(self) -> [Tile] { @solution.cake }

// The number of pours that the baker needs.
pub fn Recipe.par(self) -> Size { @solution.pours.size }
