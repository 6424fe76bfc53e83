import random { Rng }
import ./baker { Order, Tin }
import ./model

fn puzzle_of(tin: Tin, number: Int) -> Puzzle { Puzzle.named(Order { tin, number }) }

fn known_fewest(tin: Tin, number: Int) -> Int {
  match (tin, number) {
    (:classic, 34) => 3
    (:classic, 10 | 24 | 26 | 33) => 4
    (:grand, 1 | 5 | 7 | 8 | 11 | 19 | 21 | 24 | 25 | 29 | 31 | 33 | 34) => 6
    else => tin.par
  }
}

test "the first forty cakes in each size have the fewest that's known for them" {
  set_time_limit(120s)
  tin = each(Tin.all)
  for number in 1..=40 {
    expect (number, puzzle_of(tin, number).fewest) == (number, known_fewest(tin, number))
  }
}

test "the choices are just the words that could be poured on a cake" (order: Order) {
  set_time_limit(120s)
  puzzle = Puzzle.named(order)
  expect puzzle.choices.map(choice => choice.word) == model.words_on(puzzle.cake())
}

// Tries this many of the cake's words, and pours those that count.
fn part_played(puzzle: Puzzle, tries: Int, edit rng: Rng) -> Game {
  words = List.filled_by(tries, _ => puzzle.choices[rng.below(puzzle.choices.size)].word)
  game.replay(puzzle.cake(), words)
}

fn some_letters(puzzle: Puzzle, edit rng: Rng) -> Map<Text, u8> {
  hinted = rng.sample(puzzle.choices, rng.below(puzzle.choices.size))
  Map.of(hinted, choice => (choice.word, u8(1 + rng.below(2))))
}

fn expect_like_model(puzzle: Puzzle, played: Game, given: Map<Text, u8>) {
  words = model.words_on(played.cake)
  hint = puzzle.hint(played, given)
  expect hint?.word == model.hint_word(played, words, puzzle.recipe.solution.words(), given)
  in_all = hint?.pours_in_all else played.pours.size
  expect model.pours_left(played, words) == in_all - played.pours.size
}

test "a Petite's hints and Undos agree with a plain search, from any glaze" {
  set_time_limit(120s)
  number = each(1..=30)
  var rng = random.new(number)
  puzzle = puzzle_of(:petite, number)
  played = part_played(puzzle, rng.below(12), edit rng)
  for given in [Map(), some_letters(puzzle, edit rng)] { expect_like_model(puzzle, played, given) }
  expect puzzle.undos_needed(played) == model.undos_needed(played, model.words_on(played.cake))
}

// The plain search is too slow for these cakes until much of them is glazed.
test "the hints on a larger cake agree with a plain search, once nine tiles are left" {
  set_time_limit(120s)
  (tin, number) = (each(Tin.classic, Tin.grand), each(1..=4))
  var rng = random.new(number)
  puzzle = puzzle_of(tin, number)
  var played = Game(puzzle.cake())
  while played.bare_count() > 9 {
    _ = played.pour(puzzle.choices[rng.below(puzzle.choices.size)].word)
  }

  for given in [Map(), some_letters(puzzle, edit rng)] { expect_like_model(puzzle, played, given) }
}

test "from any glaze, the hints finish the cake in just the number that they gave" (order: Order) {
  set_time_limit(120s)
  var rng = random.new(order.number)
  puzzle = Puzzle.named(order)
  var played = part_played(puzzle, rng.below(30), edit rng)
  before = played.pours.size
  promised = puzzle.hint(played, Map())?.pours_in_all else before
  while puzzle.hint(played, some_letters(puzzle, edit rng)) is some(hint) {
    expect hint.pours_in_all == promised and played.pour(hint.word)
  }

  expect played.is_finished() and played.pours.size == promised
  expect promised - before <= puzzle.recipe.par()
  expect game.replay(played.cake, played.words()) == played
}
