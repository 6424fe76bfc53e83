import ./moves { attempt_after, order, small_cake }

const fewest_moves: List<Move> = [:pour("jam"), :pour("mat")]

fn solved() -> Puzzle {
  Puzzle.of(Recipe.of(small_cake, ["jam", "mat"]) else panic("those cover the cake"))
}

fn removed(attempt: Attempt) -> Notebook {
  var notebook = Notebook { attempts: [attempt] }
  notebook.remove(order, solved())
  notebook
}

test "a removed cake is bare and has no best, but keeps its hints and its recipe mark" {
  help: List<Move> = [:hint("jam"), :see_recipe]
  notebook = removed(attempt_after(help + fewest_moves))
  expect notebook.started().is_empty()
  expect notebook.attempt(order)
    == Attempt { order, hints: attempt_after(help).hints, has_seen_recipe: true }
}

test "a cake with a medal isn't removed, even if it's bare, or was saved with no best" {
  attempt = each(
    attempt_after(fewest_moves),
    attempt_after(fewest_moves + [:start_over, :hint("jam"), :see_recipe]),
    Attempt { order, words: ["jam", "mat"] },
  )

  expect removed(attempt).attempts == [attempt]
}

test "the other cakes keep their order, even those with the same size or number" {
  cakes = [Order { ..order, number: 2 }, order, Order { ..order, tin: :grand }].map(it => Attempt {
    order: it,
    words: ["jam"],
  })

  var notebook = Notebook { attempts: cakes }
  notebook.remove(order, solved())
  expect notebook.started() == [cakes[2], cakes[0]]
}
