// What's saved between visits. A game is only its words, which are poured again when they're read.
import json { Json }
import ./baker { Order }
import ./game { Game, replay, words_that_count }
import ./medal
import ./moves { Move }
import ./puzzle { Puzzle }
import ./recipe { Recipe, is_covering }
import ./tiles { Tile }

// What a result owns up to.
pub data Help { hints: Int, has_seen_recipe: Bool = false }

// The notes on one cake. Two earlier forms of them may still be in a player's browser:
//
// - The first has only `order` and `words`. So a finished game may be *saved with no best*, which
//   `best_finish` allows for.
// - The second adds `best` and `hints`, but has no recipe mark and neither `made_with` field. So
//   in both forms a finish is *saved without its help*, which `help` and `best_help` allow for.
pub data Attempt {
  order: Order,
  words: List<Text> = [],
  // The fewest words that have finished this cake. Of two equals, it has the first.
  best: List<Text> = [],
  // How many letters hints have given away, of each word that has been hinted.
  hints: Map<Text, u8> = Map(),
  has_seen_recipe: Bool = false,
  // The help that had been taken when `words` and `best` were poured.
  words_made_with: Help? = none,
  best_made_with: Help? = none,
}

pub Attempt is Json

fn Attempt.hint_count(self) -> Int { @hints.values().sum(letters => Int(letters)) }

pub fn Attempt.help_so_far(self) -> Help {
  Help { hints: @hint_count(), has_seen_recipe: @has_seen_recipe }
}

// The help in the result, if the game is finished, and in that of the noted best. A finish that was
// saved without its help has its cake's hints, and no recipe mark.
pub fn Attempt.help(self) -> Help { @words_made_with else Help { hints: @hint_count() } }
pub fn Attempt.best_help(self) -> Help { @best_made_with else Help { hints: @hint_count() } }

// Whether it has glaze on it, or once did in full.
pub fn Attempt.is_started(self) -> Bool { not @words.is_empty() or not @best.is_empty() }

// The game as it stands, which is what the page shows.
pub fn Attempt.game(self, cake: [Tile]) -> Game {
  claim result.cake == cake and result.words() == words_that_count(cake, @words)

  replay(cake, @words)
}

// The game in `best`, which is all that the score and Show best go by.
pub fn Attempt.noted_best(self, cake: [Tile]) -> Game? {
  claim (result is not none) == is_covering(cake, @best)
  claim if result is some(best) { best.words() == words_that_count(cake, @best) }

  Recipe.of(cake, @best)?.solution
}

// A game that covers its cake. `words` is as it was saved, with any that no longer count.
pub data Finish { game: Game, words: List<Text>, help: Help }

// The noted best, or else a finished game that was saved with no best. My cakes shows this, and
// it's what earns a cake its medal there.
pub fn Attempt.best_finish(self, cake: [Tile]) -> Finish? {
  if @noted_best(cake) is some(game) { return Finish { game, words: @best, help: @best_help() } }
  game = @game(cake)
  if game.is_finished() { Finish { game, words: @words, help: @help() } } else { none }
}

// The cake that was played last is at the end.
pub data Notebook { attempts: List<Attempt> = [] }
pub Notebook is Json

pub fn Notebook.attempt(self, order: Order) -> Attempt {
  @attempts.last_where(attempt => attempt.order == order) else Attempt { order }
}

pub fn Notebook.has(self, order: Order) -> Bool { @attempts.any(attempt => attempt.order == order) }

// Replaces the notes on a cake, which becomes the one that was played last.
pub fn Notebook.put(edit self, attempt: Attempt) {
  @attempts.retain(other => other.order != attempt.order)
  @attempts.push(attempt)
}

// What My cakes lists, newest first.
pub fn Notebook.started(self) -> List<Attempt> {
  claim every listed in result {
    listed.is_started() and any kept in @attempts { identical(kept, listed) }
  }

  @attempts.filter(attempt => attempt.is_started()).reversed()
}

// `cake` is the one that the order names.
pub fn Notebook.play(edit self, order: Order, cake: [Tile], move: Move) {
  claim @attempt(order) == old moves.after(@attempt(order), cake, move)

  // Playing one cake never loses the work on another.
  claim @attempts == old @attempts.filter(other => other.order != order) + [@attempt(order)]
  claim every other: Order { other == order or @attempt(other) == old @attempt(other) }

  @put(moves.after(@attempt(order), cake, move))
}

// Takes a cake out of My cakes, unless that would lose a medal. `solved` is the one that the order
// names. Its notes stay, since the player still knows what the hints and the recipe gave away.
pub fn Notebook.remove(edit self, order: Order, solved: Puzzle) {
  spec before = old @attempt(order)
  claim if medal.is_held(solved, before) {
    identical(self, old self)
  } else {
    @attempt(order).words.is_empty()
      and @attempt(order).best.is_empty()
      and @attempts == old @attempts.filter(other => other.order != order) + [@attempt(order)]
      and every listed in @started() { listed.order != order }
  }

  // Removing a cake changes no other cake.
  claim every other: Order { other == order or @attempt(other) == old @attempt(other) }

  // It hides no help from a later finish.
  claim @attempt(order).hints == before.hints
  claim @attempt(order).has_seen_recipe == before.has_seen_recipe

  if medal.is_held(solved, @attempt(order)) { return }
  last = @attempt(order)
  @put(Attempt { order, hints: last.hints, has_seen_recipe: last.has_seen_recipe })
  prove every kept in @attempts { kept.order != order or not kept.is_started() }
  prove every listed in @started() { listed.order != order }
}
