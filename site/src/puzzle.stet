// How few pours a cake can be done in.
import ./dictionary
import ./mask { Spelling }
import ./recipe { Recipe }
import ./search { Search }
import ./tiles { Tile }

// A word that could be poured on the cake, given enough glaze.
data Choice { word: Text, spelling: Spelling }

pub type Puzzle {
  pub readonly recipe: Recipe,
  choices: List<Choice>,
  search: Search,
  // The smallest number of pours that covers the cake from bare.
  pub readonly fewest: Size,
}

pub fn Puzzle.of(take recipe: Recipe) -> Puzzle {
  cake = recipe.solution.cake
  choices = choices_on(cake)
  var search = Search(mask.of(cake), choices.map(choice => choice.spelling))
  fewest = search.fewest(0, recipe.par()) else panic("the baker's words cover the cake")
  Puzzle { recipe, choices, search, fewest }
}

fn choices_on(cake: [Tile]) -> List<Choice> {
  require mask.fits(cake)

  // Nearly every word is ruled out by two of its letters, which is far quicker than spelling it.
  pairs = letter_pairs(cake)
  dictionary
    .all_where(word => has_only(pairs, word))
    .map(word => Choice { word, spelling: mask.spelling(cake, word) })
    .filter(choice => mask.widest_flow(choice.spelling) != 0)
}

// Says for each two letters whether glaze can run from the one into the other.
fn letter_pairs(cake: [Tile]) -> List<Bool> {
  var pairs = List.filled(256 * 256, false)
  for from in cake {
    for to in cake {
      if from.runs_into(to) { pairs[pair(from.letter, to.letter)] = true }
    }
  }

  pairs
}

fn pair(first: u8, second: u8) -> Int { 256 * Int(first) + Int(second) }

fn has_only(pairs: [Bool], word: Str) -> Bool {
  for at in 1..word.size {
    if not pairs[pair(word[at - 1], word[at])] { return false }
  }

  true
}
