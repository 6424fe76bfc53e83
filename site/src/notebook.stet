// What's saved between visits. It only has words, and the rules pour them again when they're read.
import json { Json }
import ./baker { Order }
import ./game { Game, counts, replay, words_that_count }
import ./recipe { Recipe, is_covering }
import ./replaying { same_first_pours, same_words_same_game }
import ./tiles { Tile }

pub data Attempt {
  order: Order,
  words: List<Text> = [],
  // The fewest words that have finished this cake.
  best: List<Text> = [],
  // How many letters of each of the baker's words have been given away.
  hints: Map<Text, u8> = Map(),
}

pub fn Attempt.hint_count(self) -> Int { @hints.values().sum(letters => Int(letters)) }

// The game as it stands, which is what the page shows.
pub fn Attempt.game(self, cake: [Tile]) -> Game { replay(cake, @words) }

pub fn Attempt.best_game(self, cake: [Tile]) -> Game? {
  claim (result is not none) == is_covering(cake, @best)
  claim if result is some(best) { best.words() == words_that_count(cake, @best) }

  Recipe.of(cake, @best)?.solution
}

// All that a player can do to a cake. A hint gives away one more letter of its word.
pub type Move = pour(Text) | undo | start_over | hint(Text)

fn Attempt.after(self, cake: [Tile], move: Move) -> Attempt {
  var next = copy self
  next.play(cake, move)
  next
}

fn Attempt.play(edit self, cake: [Tile], move: Move) {
  claim @order == old @order

  // No move loses the best finish, or puts a longer one in its place.
  claim if is_covering(cake, old @best) { is_as_good(cake, @best, old @best) }

  // Only a pour sets a best finish, and a hint leaves the glaze alone.
  claim move is :pour(_) or @best == old @best
  claim if move is :hint(_) { @words == old @words }
  claim if move is :start_over { @words.is_empty() }

  // No move takes back a hint.
  claim every word, shown in old @hints { (@hints.get(word) else 0) >= shown }

  match move {
    :pour(word) => @pour(cake, word)
    :undo => @undo(cake)
    :start_over => @words = []
    :hint(word) => @hints[word] = (@hints.get(word) else 0).saturating_add(1)
  }
}

fn Attempt.pour(edit self, cake: [Tile], word: Str) {
  spec before = (old self).game(cake)

  // The game that's read back has one more pour, which is the one that was previewed.
  claim if counts(cake, before.glazed, word) {
    @game(cake).pours == before.pours + [before.preview(word)]
  } else {
    identical(self, old self)
  }

  // A finish is kept unless there has been a shorter one, and nothing else is kept as the best.
  claim if is_covering(cake, @words) and @words != old @words { is_as_good(cake, @best, @words) }
  claim @best == old @best or (@best == @words and is_covering(cake, @words))

  var played = @game(cake)
  if not played.pour(word) { return }
  @words = played.words()
  proof same_words_same_game(@game(cake), played)
  fewest = @best_game(cake)?.pours.size else played.pours.size
  if played.is_finished() and played.pours.size <= fewest { @best = @words }
}

fn Attempt.undo(edit self, cake: [Tile]) {
  spec before = (old self).game(cake).pours
  claim @game(cake).pours == before[..max(before.size - 1, 0)]

  played = @game(cake)
  @words = played.words()
  _ = @words.pop()
  proof same_first_pours(@game(cake), played, @words.size)
}

// Whether these words cover the cake, in no more pours than the others make.
spec fn is_as_good(cake: [Tile], words: [Text], others: [Text]) -> Bool {
  is_covering(cake, words)
    and words_that_count(cake, words).size <= words_that_count(cake, others).size
}

// The cake that was played last is at the end.
pub data Notebook { attempts: List<Attempt> = [] }
pub Notebook is Json

pub fn Notebook.attempt(self, order: Order) -> Attempt {
  @attempts.last_where(attempt => attempt.order == order) else Attempt { order }
}

// The cakes that have glaze on them, or once did in full, newest first.
pub fn Notebook.started(self) -> List<Attempt> {
  @attempts
    .filter(attempt => not attempt.words.is_empty() or not attempt.best.is_empty())
    .reversed()
}

// `cake` is the one that the order names.
pub fn Notebook.play(edit self, order: Order, cake: [Tile], move: Move) {
  claim @attempt(order) == old @attempt(order).after(cake, move)

  // Playing one cake never loses the work on another.
  claim @attempts == old @attempts.filter(other => other.order != order) + [@attempt(order)]
  claim every other: Order { other == order or @attempt(other) == old @attempt(other) }

  attempt = @attempt(order).after(cake, move)
  @attempts.retain(other => other.order != order)
  @attempts.push(attempt)
}
