// What's saved between visits. A game is only its words, which are poured again when they're read.
import json { Json }
import ./baker { Order }
import ./game { Game, counts, replay, words_that_count }
import ./medal
import ./puzzle { Puzzle }
import ./recipe { Recipe, is_covering }
import ./replaying { same_first_pours, same_words_same_game }
import ./tiles { Tile }

// What a result owns up to.
pub data Help { hints: Int, has_seen_recipe: Bool = false }

pub data Attempt {
  order: Order,
  words: List<Text> = [],
  // The fewest words that have finished this cake. Of two equals, it has the first.
  best: List<Text> = [],
  // How many letters of each of the baker's words have been given away.
  hints: Map<Text, u8> = Map(),
  has_seen_recipe: Bool = false,
  // The help that had been taken when `words` and `best` were poured. Older saves have neither.
  words_made_with: Help? = none,
  best_made_with: Help? = none,
}

pub Attempt is Json

fn Attempt.hint_count(self) -> Int { @hints.values().sum(letters => Int(letters)) }

fn Attempt.help_so_far(self) -> Help {
  Help { hints: @hint_count(), has_seen_recipe: @has_seen_recipe }
}

// The help in the result, if the game is finished, and in that of the best finish.
pub fn Attempt.help(self) -> Help { @words_made_with else Help { hints: @hint_count() } }
pub fn Attempt.best_help(self) -> Help { @best_made_with else Help { hints: @hint_count() } }

// Whether it has glaze on it, or once did in full.
pub fn Attempt.is_started(self) -> Bool { not @words.is_empty() or not @best.is_empty() }

// The game as it stands, which is what the page shows.
pub fn Attempt.game(self, cake: [Tile]) -> Game {
  claim result.cake == cake and result.words() == words_that_count(cake, @words)

  replay(cake, @words)
}

pub fn Attempt.best_game(self, cake: [Tile]) -> Game? {
  claim (result is not none) == is_covering(cake, @best)
  claim if result is some(best) { best.words() == words_that_count(cake, @best) }

  Recipe.of(cake, @best)?.solution
}

// A finish in the oldest saves isn't noted as a best, and this notes it.
pub fn Attempt.with_best_noted(self, cake: [Tile]) -> Attempt {
  if @best_game(cake) is not none or not @game(cake).is_finished() { return self }
  Attempt { ..copy self, best: copy @words, best_made_with: @help() }
}

// All that a player can do to the cake in play. A hint gives away one more letter of its word.
pub type Move = pour(Text) | undo | start_over | show_best | hint(Text) | see_recipe

fn Attempt.after(self, cake: [Tile], move: Move) -> Attempt {
  spec before = @game(cake)
  claim result.order == @order

  // After a pour, the game that's read back has one more, which is the one that was previewed.
  claim if move is :pour(word) and replay(cake, result.words) returns now {
    if counts(cake, before.glazed, word) {
      now.pours == before.pours + [before.preview(word)] and result.help() == @help_so_far()
    } else {
      identical(result, self)
    }
  }

  claim if move is :undo and replay(cake, result.words) returns now {
    now.pours == before.pours[..max(before.pours.size - 1, 0)]
  }

  claim if move is :start_over { result.words.is_empty() }
  claim if move is :show_best {
    if is_covering(cake, @best) {
      result.words == @best and result.help() == @best_help()
    } else {
      identical(result, self)
    }
  }

  claim if move is :hint(_) | :see_recipe { result.words == @words and result.help() == @help() }
  claim result.has_seen_recipe == (@has_seen_recipe or move is :see_recipe)

  // A hint gives away one more letter of its own word, and no other move gives away any.
  claim every word: Text {
    asked = if move == :hint(word) { 1 } else { 0 }
    (result.hints.get(word) else 0) == min((@hints.get(word) else 0) + asked, 255)
  }

  // A finish becomes the best unless there's one as short, and nothing else does.
  claim if move is :pour(_) and result.words != @words and is_covering(cake, result.words) {
    result.best == result.words
      or (is_covering(cake, @best) and words_that_count(cake, @best).size <= result.words.size)
  }

  spec keeps_best = result.best == @best and result.best_help() == @best_help()
  claim keeps_best
    or (move is :pour(_)
      and result.best == result.words
      and is_covering(cake, result.words)
      and result.best_help() == @help_so_far())

  // No move loses the best finish or changes its result, except a finish in fewer pours.
  claim if is_covering(cake, @best) { keeps_best or is_better(cake, result.best, @best) }

  // No move makes a result that hides any help. It's either one that was there, or owns up to all.
  claim if not cake.is_empty() and is_covering(cake, result.words) {
    (result.words == @words and result.help() == @help())
      or (result.words == @best and result.help() == @best_help())
      or (result.help().hints == @hints.values().sum(letters => Int(letters))
        and result.help().has_seen_recipe == @has_seen_recipe)
  }

  // No move takes back a hint.
  claim every word, shown in @hints { (result.hints.get(word) else 0) >= shown }

  var played = @game(cake)
  match move {
    :pour(word) => {
      if not played.pour(word) { return self }
      is_shorter = @best_game(cake).map(best => played.pours.size < best.pours.size) else true
      is_best = played.is_finished() and is_shorter
      words = played.words()
      proof same_words_same_game(replay(cake, words), played)
      poured = Attempt { ..self, words, words_made_with: @help_so_far() }
      if is_best {
        Attempt { ..poured, best: words, best_made_with: @help_so_far() }
      } else {
        poured
      }
    }
    :undo => {
      var words = played.words()
      _ = words.pop()
      proof same_first_pours(replay(cake, words), played, words.size)
      Attempt { ..self, words }
    }
    :start_over => Attempt { ..self, words: [] }
    :show_best => {
      if @best_game(cake) is none { return self }
      Attempt { ..self, words: @best, words_made_with: @best_help() }
    }
    :hint(word) => {
      var hints = @hints
      hints[word] = (hints.get(word) else 0).saturating_add(1)

      // A finish in an older save would otherwise count this hint too.
      Attempt { ..self, hints, words_made_with: @help(), best_made_with: @best_help() }
    }
    :see_recipe => Attempt { ..self, has_seen_recipe: true }
  }
}

// Whether these words cover the cake, in fewer pours than the others make.
spec fn is_better(cake: [Tile], words: [Text], others: [Text]) -> Bool {
  is_covering(cake, words)
    and words_that_count(cake, words).size < words_that_count(cake, others).size
}

// The cake that was played last is at the end.
pub data Notebook { attempts: List<Attempt> = [] }
pub Notebook is Json

pub fn Notebook.attempt(self, order: Order) -> Attempt {
  @attempts.last_where(attempt => attempt.order == order) else Attempt { order }
}

pub fn Notebook.has(self, order: Order) -> Bool { @attempts.any(attempt => attempt.order == order) }

// Replaces the notes on a cake, which becomes the one that was played last.
pub fn Notebook.put(edit self, attempt: Attempt) {
  @attempts.retain(other => other.order != attempt.order)
  @attempts.push(attempt)
}

// What My cakes lists, newest first.
pub fn Notebook.started(self) -> List<Attempt> {
  claim every listed in result {
    listed.is_started() and any kept in @attempts { identical(kept, listed) }
  }

  @attempts.filter(attempt => attempt.is_started()).reversed()
}

// `cake` is the one that the order names.
pub fn Notebook.play(edit self, order: Order, cake: [Tile], move: Move) {
  claim @attempt(order) == old @attempt(order).after(cake, move)

  // Playing one cake never loses the work on another.
  claim @attempts == old @attempts.filter(other => other.order != order) + [@attempt(order)]
  claim every other: Order { other == order or @attempt(other) == old @attempt(other) }

  @put(@attempt(order).after(cake, move))
}

// Takes a cake out of My cakes, unless that would lose a medal. `solved` is the one that the order
// names. Its notes stay, since the player still knows what the hints and the recipe gave away.
pub fn Notebook.remove(edit self, order: Order, solved: Puzzle) {
  spec before = old @attempt(order)
  claim if medal.is_held(solved, before) {
    identical(self, old self)
  } else {
    @attempt(order).words.is_empty()
      and @attempt(order).best.is_empty()
      and @attempts == old @attempts.filter(other => other.order != order) + [@attempt(order)]
      and every listed in @started() { listed.order != order }
  }

  // Removing a cake changes no other cake.
  claim every other: Order { other == order or @attempt(other) == old @attempt(other) }

  // It hides no help from a later finish.
  claim @attempt(order).hints == before.hints
  claim @attempt(order).has_seen_recipe == before.has_seen_recipe

  if medal.is_held(solved, @attempt(order)) { return }
  last = @attempt(order)
  @put(Attempt { order, hints: last.hints, has_seen_recipe: last.has_seen_recipe })
  prove every kept in @attempts { kept.order != order or not kept.is_started() }
  prove every listed in @started() { listed.order != order }
}
