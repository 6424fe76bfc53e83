// Proves the rules that must always hold, as a player would put them. None of it is ever run.
import ./baker { Order }
import ./finishing { a_covering_is_a_finish, can_finish }
import ./game { Game, glaze_of }
import ./medal
import ./moves { Move }
import ./notebook { Attempt, Notebook }
import ./puzzle { Puzzle }
import ./tiles { Tile }

pub proof fn no_finish_beats_the_fewest(solved: Puzzle, finished: Game) {
  require finished.cake == solved.cake() and finished.is_finished()
  claim finished.pours.size >= solved.fewest

  a_covering_is_a_finish(finished.cake, finished.words(), 0)
  prove glaze_of(finished.cake, finished.words()[..0]) == []
  prove can_finish(solved.cake(), [], finished.pours.size)
}

// `finished` is any way of going on from the glaze as it stands.
pub fn no_finish_beats_the_hint(
  solved: Puzzle,
  played: Game,
  given: Map<Text, u8>,
  finished: Game,
) -> Bool {
  require played.cake == solved.cake() and finished.cake == played.cake
  require finished.is_finished() and played.pours.size <= finished.pours.size
  require finished.words()[..played.pours.size] == played.words()
  claim result

  hint = solved.hint(played, given) else return true
  proof a_covering_is_a_finish(finished.cake, finished.words(), played.pours.size)
  finished.pours.size >= hint.pours_in_all
}

// The hint's word counts, and then the next hint gives the same number, whatever letters are given
// by then. If there's no next hint, the cake is finished in just that number.
pub fn a_hint_keeps_its_number(
  solved: Puzzle,
  played: Game,
  given: Map<Text, u8>,
  given_later: Map<Text, u8>,
) -> Bool {
  require played.cake == solved.cake()
  claim result

  hint = solved.hint(played, given) else return played.is_finished()
  var poured = copy played
  if not poured.pour(hint.word) { return false }
  prove poured.is_finished() == can_finish(poured.cake, poured.glazed, 0)
  match solved.hint(poured, given_later) {
    some(next) => next.pours_in_all == hint.pours_in_all
    none => poured.is_finished() and poured.pours.size == hint.pours_in_all
  }
}

pub proof fn no_move_takes_back_a_hint(notes: Attempt, cake: [Tile], move: Move) {
  claim if moves.after(notes, cake, move) returns now {
    every word, shown in notes.hints { (now.hints.get(word) else 0) >= shown }
  }
}

pub fn no_move_takes_a_medal(solved: Puzzle, before: Notebook, order: Order, move: Move) -> Bool {
  claim result

  if not best_has_medal(solved, before.attempt(order)) { return true }
  var after = copy before
  after.play(order, solved.cake(), move)
  best_has_medal(solved, after.attempt(order))
}

// A removal takes no medal from a best finish, and nothing else stops a finished cake from going.
pub fn only_a_medal_keeps_a_best(solved: Puzzle, before: Notebook, order: Order) -> Bool {
  claim result

  cake = solved.cake()
  if before.attempt(order).noted_best(cake) is none { return true }
  var after = copy before
  after.remove(order, solved)
  if best_has_medal(solved, before.attempt(order)) {
    best_has_medal(solved, after.attempt(order))
  } else {
    not after.attempt(order).is_started()
  }
}

// A cake that has never been finished can always be removed.
pub fn an_unfinished_cake_can_go(solved: Puzzle, before: Notebook, order: Order) -> Bool {
  claim result

  (cake, attempt) = (solved.cake(), before.attempt(order))
  if attempt.noted_best(cake) is not none or attempt.game(cake).is_finished() { return true }
  var after = copy before
  after.remove(order, solved)
  not after.attempt(order).is_started()
}

fn best_has_medal(solved: Puzzle, attempt: Attempt) -> Bool {
  best = attempt.noted_best(solved.cake()) else return false
  proof no_finish_beats_the_fewest(solved, best)
  medal.is_earned(solved, best, attempt.best_help())
}
