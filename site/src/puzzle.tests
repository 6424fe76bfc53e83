import ./baker { Order, Tin }
import ./model

fn puzzle_of(tin: Tin, number: Int) -> Puzzle { Puzzle.of(baker.bake(Order { tin, number })) }

fn known_fewest(tin: Tin, number: Int) -> Int {
  match (tin, number) {
    (:classic, 34) => 3
    (:classic, 10 | 24 | 26 | 33) => 4
    (:grand, 1 | 5 | 7 | 8 | 11 | 19 | 21 | 24 | 25 | 29 | 31 | 33 | 34) => 6
    else => tin.words
  }
}

test "the first forty cakes in each size have the fewest that's known for them" {
  set_time_limit(120s)
  tin = each(Tin.all)
  for number in 1..=40 {
    expect (number, puzzle_of(tin, number).fewest) == (number, known_fewest(tin, number))
  }
}

test "the choices are just the words that could be poured on a cake" (order: Order) {
  set_time_limit(120s)
  puzzle = Puzzle.of(baker.bake(order))
  expect puzzle.choices.map(choice => choice.word) == model.words_on(puzzle.recipe.solution.cake)
}
