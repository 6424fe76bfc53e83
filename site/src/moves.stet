// What each move does to the notes on a cake. `after` has the promises that every move keeps, and
// each move's function has its own.
import ./game { counts, replay, words_that_count }
import ./notebook { Attempt }
import ./recipe { is_covering }
import ./replaying { same_first_pours, same_words_same_game }
import ./tiles { Tile }

// All that a player can do to the cake in play. A hint gives away one more letter of its word.
pub type Move = pour(Text) | undo | start_over | show_best | hint(Text) | see_recipe

pub fn after(notes: Attempt, cake: [Tile], move: Move) -> Attempt {
  claim result.order == notes.order

  // Only the recipe's move leaves its mark, and only a hint gives away a letter, of its own word.
  claim result.has_seen_recipe == (notes.has_seen_recipe or move is :see_recipe)
  claim every word: Text {
    asked = if move == :hint(word) { 1 } else { 0 }
    (result.hints.get(word) else 0) == min((notes.hints.get(word) else 0) + asked, 255)
  }

  // Only a pour can change the best finish.
  claim move is :pour(_) or keeps_best(notes, result)

  // No move makes a result that hides any help. It's either one that was there, or owns up to all.
  claim if not cake.is_empty() and is_covering(cake, result.words) {
    keeps_game(notes, result)
      or (result.words == notes.best and result.help() == notes.best_help())
      or (result.help().hints == notes.hints.values().sum(letters => Int(letters))
        and result.help().has_seen_recipe == notes.has_seen_recipe)
  }

  // This ties each move to the promises below, so that a slip in the match can't get round them.
  claim match move {
    :pour(word) => identical(result, pour(notes, cake, word))
    :undo => identical(result, undo(notes, cake))
    :start_over => identical(result, start_over(notes))
    :show_best => identical(result, show_best(notes, cake))
    :hint(word) => identical(result, hint(notes, word))
    :see_recipe => identical(result, see_recipe(notes))
  }

  match move {
    :pour(word) => pour(notes, cake, word)
    :undo => undo(notes, cake)
    :start_over => start_over(notes)
    :show_best => show_best(notes, cake)
    :hint(word) => hint(notes, word)
    :see_recipe => see_recipe(notes)
  }
}

fn pour(notes: Attempt, cake: [Tile], word: Str) -> Attempt {
  spec before = notes.game(cake)

  // The game that's read back has one more pour, which is the one that was previewed.
  claim if replay(cake, result.words) returns now {
    if counts(cake, before.glazed, word) {
      now.pours == before.pours + [before.preview(word)] and result.help() == notes.help_so_far()
    } else {
      identical(result, notes)
    }
  }

  // A finish becomes the best unless there's one as short, and nothing else does.
  claim if result.words != notes.words and is_covering(cake, result.words) {
    result.best == result.words
      or (is_covering(cake, notes.best)
        and words_that_count(cake, notes.best).size <= result.words.size)
  }

  claim keeps_best(notes, result)
    or (result.best == result.words
      and is_covering(cake, result.words)
      and result.best_help() == notes.help_so_far())

  // The best finish and its result give way only to a finish in fewer pours.
  claim if is_covering(cake, notes.best) {
    keeps_best(notes, result) or is_better(cake, result.best, notes.best)
  }

  var played = notes.game(cake)
  if not played.pour(word) { return notes }
  is_shorter = notes.noted_best(cake).map(best => played.pours.size < best.pours.size) else true
  words = played.words()
  proof same_words_same_game(replay(cake, words), played)
  poured = Attempt { ..notes, words, words_made_with: notes.help_so_far() }
  if not (played.is_finished() and is_shorter) { return poured }
  Attempt { ..poured, best: words, best_made_with: notes.help_so_far() }
}

fn undo(notes: Attempt, cake: [Tile]) -> Attempt {
  spec before = notes.game(cake)
  claim if replay(cake, result.words) returns now {
    now.pours == before.pours[..max(before.pours.size - 1, 0)]
  }

  played = notes.game(cake)
  var words = played.words()
  _ = words.pop()
  proof same_first_pours(replay(cake, words), played, words.size)
  Attempt { ..notes, words }
}

// The hints are kept, since the player has seen them.
fn start_over(notes: Attempt) -> Attempt {
  claim result.words.is_empty()

  Attempt { ..notes, words: [] }
}

fn show_best(notes: Attempt, cake: [Tile]) -> Attempt {
  claim if is_covering(cake, notes.best) {
    result.words == notes.best and result.help() == notes.best_help()
  } else {
    identical(result, notes)
  }

  if notes.noted_best(cake) is none { return notes }
  Attempt { ..notes, words: notes.best, words_made_with: notes.best_help() }
}

fn hint(notes: Attempt, word: Str) -> Attempt {
  claim keeps_game(notes, result)

  var hints = notes.hints
  hints[word] = (hints.get(word) else 0).saturating_add(1)

  // A finish that was saved without its help would otherwise count this hint too.
  Attempt { ..notes, hints, words_made_with: notes.help(), best_made_with: notes.best_help() }
}

fn see_recipe(notes: Attempt) -> Attempt {
  claim keeps_game(notes, result)

  Attempt { ..notes, has_seen_recipe: true }
}

spec fn keeps_game(before: Attempt, now: Attempt) -> Bool {
  now.words == before.words and now.help() == before.help()
}

spec fn keeps_best(before: Attempt, now: Attempt) -> Bool {
  now.best == before.best and now.best_help() == before.best_help()
}

// Whether these words cover the cake, in fewer pours than the others make.
spec fn is_better(cake: [Tile], words: [Text], others: [Text]) -> Bool {
  is_covering(cake, words)
    and words_that_count(cake, words).size < words_that_count(cake, others).size
}
