import ./tiles { from_rows }

//   J A
//  T A M
const cake = from_rows(["ja", "tam"])
const order = Order { tin: :petite, number: 1 }

fn attempt_after(moves: [Move]) -> Attempt {
  var notebook = Notebook {}
  for move in moves { notebook.play(order, cake, move) }
  notebook.attempt(order)
}

test "a refused word isn't saved, and Undo on a bare cake does nothing" {
  expect attempt_after([:undo, :pour("tam"), :pour("jam"), :pour("jam")]).words == ["jam"]
}

test "the best finish outlasts Undo and Start over, and the first of two equals is kept" {
  first: List<Move> = [:pour("jam"), :pour("mat"), :undo]
  unaided = Help { hints: 0 }
  kept = Attempt { order, best: ["jam", "mat"], words_made_with: unaided, best_made_with: unaided }
  expect attempt_after(first) == Attempt { ..kept, words: ["jam"] }
  expect attempt_after(first + [:start_over]) == kept
  expect attempt_after(first + [:pour("at")]).best == ["jam", "mat"]
}

test "Show best does nothing until there is one" {
  expect attempt_after([:pour("jam"), :show_best]).words == ["jam"]
}

test "each hint counts once, even after Start over" {
  expect attempt_after([:hint("jam"), :hint("jam"), :start_over, :hint("mat")]).hint_count() == 3
}
