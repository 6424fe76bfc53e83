// How few pours a cake can be done in, and which word leads there.
import ./dictionary
import ./game { Game }
import ./hint { Hint }
import ./mask { Mask, Spelling }
import ./recipe { Recipe }
import ./search { Search }
import ./tiles { Tile }

// A word that could be poured on the cake, given enough glaze.
data Choice { word: Text, spelling: Spelling }

pub type Puzzle {
  pub readonly recipe: Recipe,
  choices: List<Choice>,
  search: Search,
  // The smallest number of pours that covers the cake from bare.
  pub readonly fewest: Size,
}

pub fn Puzzle.of(take recipe: Recipe) -> Puzzle {
  cake = recipe.solution.cake
  choices = choices_on(cake)
  var search = Search(mask.of(cake), choices.map(choice => choice.spelling))
  fewest = search.fewest(0, recipe.par()) else panic("the baker's words cover the cake")
  Puzzle { recipe, choices, search, fewest }
}

fn choices_on(cake: [Tile]) -> List<Choice> {
  require mask.fits(cake)

  // Nearly every word is ruled out by two of its letters, which is far quicker than spelling it.
  pairs = letter_pairs(cake)
  dictionary
    .all_where(word => has_only(pairs, word))
    .map(word => Choice { word, spelling: mask.spelling(cake, word) })
    .filter(choice => mask.widest_flow(choice.spelling) != 0)
}

// Says for each two letters whether glaze can run from the one into the other.
fn letter_pairs(cake: [Tile]) -> List<Bool> {
  var pairs = List.filled(256 * 256, false)
  for from in cake {
    for to in cake {
      if from.runs_into(to) { pairs[pair(from.letter, to.letter)] = true }
    }
  }

  pairs
}

fn pair(first: u8, second: u8) -> Int { 256 * Int(first) + Int(second) }

fn has_only(pairs: [Bool], word: Str) -> Bool {
  for at in 1..word.size {
    if not pairs[pair(word[at - 1], word[at])] { return false }
  }

  true
}

// `given` says how many letters of each word hints have given. Returns none if the cake is
// finished.
pub fn Puzzle.hint(self, played: Game, given: Map<Text, u8>) -> Hint? {
  if played.is_finished() { return none }
  glaze = mask.of(played.glazed)
  var search = copy @search
  left = search.fewest(glaze, @recipe.par()) else panic("the baker's words finish any glaze")
  for choice in @by_preference(glaze, given) {
    if search.can_finish(glaze | mask.flow(glaze, choice.spelling), left - 1) {
      shown = given.get(choice.word) else 0
      return Hint { word: choice.word, shown, pours_in_all: played.pours.size + left }
    }
  }

  panic("some word begins the shortest finish")
}

// The choices are in alphabetical order, which a sort keeps among equals.
fn Puzzle.by_preference(self, glaze: Mask, given: Map<Text, u8>) -> List<Choice> {
  bakers = @recipe.solution.words()
  @choices.sorted_by(choice => {
    fresh = mask.flow(glaze, choice.spelling) & ~glaze
    letters = Int(given.get(choice.word) else 0)
    (-letters, bakers.find(choice.word) else bakers.size, -fresh.count_ones())
  })
}

// The smallest number of Undos that brings the fewest back within reach.
pub fn Puzzle.undos_needed(self, played: Game) -> Size {
  var search = copy @search
  for kept in reverse 1..played.pours.size + 1 {
    glazed = played.pours[..kept].flat_map(pour => pour.fresh)
    if kept <= @fewest and search.can_finish(mask.of(glazed), @fewest - kept) {
      return played.pours.size - kept
    }
  }

  played.pours.size
}

// The game that hints lead to from bare, with no letters given.
pub fn Puzzle.shortest_way(self) -> Game {
  var played = Game(@recipe.solution.cake)
  while @hint(played, Map()) is some(next) { _ = played.pour(next.word) }
  played
}
