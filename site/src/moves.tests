import ./baker { Order }
import ./notebook { Help, Notebook }
import ./tiles { from_rows }

//   J A
//  T A M
pub const small_cake = from_rows(["ja", "tam"])
pub const order = Order { tin: :petite, number: 1 }

pub fn attempt_after(moves: [Move]) -> Attempt {
  var notebook = Notebook {}
  for move in moves { notebook.play(order, small_cake, move) }
  notebook.attempt(order)
}

test "a refused word isn't saved, and Undo on a bare cake does nothing" {
  expect attempt_after([:undo, :pour("tam"), :pour("jam"), :pour("jam")]).words == ["jam"]
}

test "the best finish outlasts Undo and Start over, and the first of two equals is kept" {
  first: List<Move> = [:pour("jam"), :pour("mat"), :undo]
  unaided = Help { hints: 0 }
  kept = Attempt { order, best: ["jam", "mat"], words_made_with: unaided, best_made_with: unaided }
  expect attempt_after(first) == Attempt { ..kept, words: ["jam"] }
  expect attempt_after(first + [:start_over]) == kept
  expect attempt_after(first + [:pour("at")]).best == ["jam", "mat"]
}

test "Show best does nothing until there is one" {
  expect attempt_after([:pour("jam"), :show_best]).words == ["jam"]
}

test "each hint counts once, even after Start over" {
  notes = attempt_after([:hint("jam"), :hint("jam"), :start_over, :hint("mat")])
  expect notes.help_so_far().hints == 3
}
