import ./tiles { from_rows }

//   J A
//  T A M
const cake = from_rows(["ja", "tam"])
const order = Order { tin: :petite, number: 1 }

fn attempt_after(moves: [Move]) -> Attempt {
  var notebook = Notebook {}
  for move in moves { notebook.play(order, cake, move) }
  notebook.attempt(order)
}

test "a refused word isn't saved, and Undo on a bare cake does nothing" {
  expect attempt_after([:undo, :pour("tam"), :pour("jam"), :pour("jam")]).words == ["jam"]
}

test "the best finish outlasts Undo and Start over, and the first of two equals is kept" {
  first: List<Move> = [:pour("jam"), :pour("mat"), :undo]
  unaided = Help { hints: 0 }
  kept = Attempt { order, best: ["jam", "mat"], words_made_with: unaided, best_made_with: unaided }
  expect attempt_after(first) == Attempt { ..kept, words: ["jam"] }
  expect attempt_after(first + [:start_over]) == kept
  expect attempt_after(first + [:pour("at")]).best == ["jam", "mat"]
}

test "Show best does nothing until there is one" {
  expect attempt_after([:pour("jam"), :show_best]).words == ["jam"]
}

test "each hint counts once, even after Start over" {
  expect attempt_after([:hint("jam"), :hint("jam"), :start_over, :hint("mat")]).hint_count() == 3
}

const fewest_moves: List<Move> = [:pour("jam"), :pour("mat")]

fn solved() -> Puzzle {
  Puzzle.of(Recipe.of(cake, ["jam", "mat"]) else panic("those cover the cake"))
}

fn removed(attempt: Attempt) -> Notebook {
  var notebook = Notebook { attempts: [attempt] }
  notebook.remove(order, solved())
  notebook
}

test "a removed cake is bare and has no best, but keeps its hints and its recipe mark" {
  help: List<Move> = [:hint("jam"), :see_recipe]
  notebook = removed(attempt_after(help + fewest_moves))
  expect notebook.started().is_empty()
  expect notebook.attempt(order)
    == Attempt { order, hints: attempt_after(help).hints, has_seen_recipe: true }
}

test "a cake with a medal isn't removed, even if it's bare, or was saved with no best" {
  attempt = each(
    attempt_after(fewest_moves),
    attempt_after(fewest_moves + [:start_over, :hint("jam"), :see_recipe]),
    Attempt { order, words: ["jam", "mat"] },
  )

  expect removed(attempt).attempts == [attempt]
}

test "the other cakes keep their order, even those with the same size or number" {
  cakes = [Order { ..order, number: 2 }, order, Order { ..order, tin: :grand }].map(it => Attempt {
    order: it,
    words: ["jam"],
  })

  var notebook = Notebook { attempts: cakes }
  notebook.remove(order, solved())
  expect notebook.started() == [cakes[2], cakes[0]]
}
