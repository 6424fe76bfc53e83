// How few pours a cake can be done in, and which word leads there.
import ./baker { Order }
import ./choices { Choice, are_all_choices, searches_agree }
import ./finishing { a_covering_is_a_finish, can_finish, glaze_after, takes }
import ./game { Game, counts }
import ./hint { Hint }
import ./mask { Mask, has_places, is_mask_of }
import ./masking { pours_agree }
import ./recipe { Recipe }
import ./search { Search, after, finishes, more_only_helps }
import ./tiles { Tile }

pub type Puzzle {
  pub readonly recipe: Recipe,
  choices: List<Choice>,
  search: Search,
  // The smallest number of pours that covers the cake from bare.
  pub readonly fewest: Size,
}
  claim is_search_of(@cake(), @choices, @search)
  claim takes(@cake(), [], @fewest) and @fewest <= @recipe.par()

pub fn Puzzle.of(recipe: Recipe) -> Puzzle {
  require mask.fits(recipe.cake())
  claim result.recipe == recipe

  cake = recipe.cake()
  usable = choices.on(cake)
  var search = Search(mask.of(cake, cake), usable.map(choice => choice.spelling))
  fewest = pours_left(recipe, usable, edit search, [])
  Puzzle { recipe, choices: usable, search, fewest }
}

// Bakes the cake that the order names, and finds its fewest.
pub fn Puzzle.named(order: Order) -> Puzzle { Puzzle.of(baker.bake(order)) }

pub fn Puzzle.cake(self) -> [Tile] { @recipe.cake() }

fn pours_left(recipe: Recipe, usable: [Choice], edit search: Search, glazed: [Tile]) -> Size {
  proved require is_search_of(recipe.cake(), usable, search)
  proved require every wet in glazed { recipe.cake().has(wet) }
  claim takes(recipe.cake(), glazed, result) and result <= recipe.par()
  claim search.cake == old search.cake and search.words == old search.words

  cake = recipe.cake()
  glaze = mask.of(cake, glazed)
  found = search.fewest(glaze, recipe.par())

  // Nobody is ever stuck, so this never panics.
  prove found is not none by { the_baker_finishes_any_glaze(recipe, usable, search, glaze) }
  left = found else panic("the baker's words finish any glaze")

  prove every pours in 0..left + 1 { can_finish(cake, glazed, pours) == (pours == left) } by {
    searches_agree(cake, usable, search.cake, glazed, glaze, pours)
    if pours < left {
      more_only_helps(search.cake, search.words, glaze, glaze, pours, left - 1)
    }
  }

  left
}

// The same puzzle, but it remembers the dead ends from this glaze, so its hints come sooner.
pub fn Puzzle.explored_from(self, played: Game) -> Puzzle {
  require played.cake == @cake()
  claim result.recipe == @recipe and result.fewest == @fewest

  var search = copy @search
  _ = pours_left(@recipe, @choices, edit search, played.glazed)
  Puzzle { ..self, search }
}

// `given` says how many letters of each word hints have given.
pub fn Puzzle.hint(self, played: Game, given: Map<Text, u8>) -> Hint? {
  require played.cake == @cake()
  claim (result is none) == played.is_finished()
  claim if result is some(hint) {
    begins_shortest(played.cake, played.glazed, hint.word, hint.pours_in_all - played.pours.size)
      and hint.pours_in_all <= played.pours.size + @recipe.par()
      and hint.shown == (given.get(hint.word) else 0)
  }

  if played.is_finished() { return none }
  var search = copy @search
  left = pours_left(@recipe, @choices, edit search, played.glazed)
  glaze = mask.of(played.cake, played.glazed)
  ranked = @by_preference(glaze, given)
  for at, choice in ranked {
    invariant every tried in ranked[..at] {
      not finishes(search.cake, search.words, after(glaze, tried.spelling), left - 1)
    }

    next = glaze | mask.flow(glaze, choice.spelling)
    if search.can_finish(next, left - 1) {
      proof pours_agree(played.cake, played.glazed, glaze, choice.word, choice.spelling)
      proof searches_agree(
        played.cake,
        @choices,
        search.cake,
        glaze_after(played.cake, played.glazed, choice.word),
        next,
        left - 1,
      )
      proof one_pour_nearer(played.cake, played.glazed, choice.word, left)
      shown = given.get(choice.word) else 0
      return Hint { word: choice.word, shown, pours_in_all: played.pours.size + left }
    }
  }

  // Nor does this.
  prove false by {
    searches_agree(played.cake, @choices, search.cake, played.glazed, glaze, left)
  }

  panic("some word begins the shortest finish")
}

// The choices are in alphabetical order, which a sort keeps among equals.
fn Puzzle.by_preference(self, glaze: Mask, given: Map<Text, u8>) -> List<Choice> {
  claim is_permutation(result, @choices)

  bakers = @recipe.solution.words()
  @choices.sorted_by(choice => {
    fresh = mask.flow(glaze, choice.spelling) & ~glaze
    letters = Int(given.get(choice.word) else 0)
    (-letters, bakers.find(choice.word) else bakers.size, -fresh.count_ones())
  })
}

// The smallest number of Undos that brings the fewest back within reach.
pub fn Puzzle.undos_needed(self, played: Game) -> Size {
  require played.cake == @cake()
  claim result <= played.pours.size and is_in_reach(played, played.pours.size - result, @fewest)
  claim every undos in 0..result { not is_in_reach(played, played.pours.size - undos, @fewest) }

  var search = copy @search
  for undos in 0..played.pours.size {
    invariant search.cake == @search.cake and search.words == @search.words
    invariant every fewer in 0..undos {
      not is_in_reach(played, played.pours.size - fewer, @fewest)
    }

    kept = played.pours.size - undos
    if kept > @fewest { continue }
    glazed = played.pours[..kept].flat_map(pour => pour.fresh)
    glaze = mask.of(played.cake, glazed)
    proof searches_agree(played.cake, @choices, search.cake, glazed, glaze, @fewest - kept)
    if search.can_finish(glaze, @fewest - kept) { return undos }
  }

  played.pours.size
}

// The game that hints lead to from bare, with no letters given.
pub fn Puzzle.shortest_way(self) -> Game {
  claim result.cake == @cake() and result.is_finished()
  claim result.pours.size == @fewest

  var played = Game(@cake())
  while @hint(played, Map()) is some(next) {
    invariant takes(played.cake, played.glazed, @fewest - played.pours.size)

    _ = played.pour(next.word)
  }

  played
}

// Whether the word counts, and is the first of a shortest finish, which has this many pours.
pub spec fn begins_shortest(cake: [Tile], glazed: [Tile], word: Str, pours: Int) -> Bool {
  takes(cake, glazed, pours)
    and counts(cake, glazed, word)
    and takes(cake, glaze_after(cake, glazed, word), pours - 1)
}

// Whether a game that keeps only its first few pours can be done in this many in all.
spec fn is_in_reach(played: Game, kept: Int, in_all: Int) -> Bool {
  0 <= kept <= min(in_all, played.pours.size)
    and can_finish(played.cake, played.pours[..kept].flat_map(pour => pour.fresh), in_all - kept)
}

spec fn is_search_of(cake: [Tile], usable: [Choice], search: Search) -> Bool {
  has_places(cake)
    and are_all_choices(cake, usable)
    and is_mask_of(cake, search.cake, cake)
    and search.words == usable.map(choice => choice.spelling)
}

proof fn the_baker_finishes_any_glaze(
  recipe: Recipe,
  usable: [Choice],
  search: Search,
  glaze: Mask,
) {
  require is_search_of(recipe.cake(), usable, search)
  claim finishes(search.cake, search.words, glaze, recipe.par())

  a_covering_is_a_finish(recipe.cake(), recipe.solution.words(), 0)
  searches_agree(recipe.cake(), usable, search.cake, [], 0, recipe.par())
  more_only_helps(search.cake, search.words, 0, glaze, recipe.par(), recipe.par())
}

proof fn one_pour_nearer(cake: [Tile], glazed: [Tile], word: Text, pours: Int) {
  require pours > 0 and takes(cake, glazed, pours)
  require can_finish(cake, glaze_after(cake, glazed, word), pours - 1)
  claim begins_shortest(cake, glazed, word, pours)

  prove every fewer in 0..pours - 1 {
    not can_finish(cake, glaze_after(cake, glazed, word), fewer)
  } by {
    prove not can_finish(cake, glazed, fewer + 1)
  }
}
