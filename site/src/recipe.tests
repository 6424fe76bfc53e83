import ./tiles { from_rows }

//   J A
//  T A M
// S E R P
const cake = from_rows(["ja", "tam", "serp"])

test "words that leave a tile bare aren't a recipe" {
  expect Recipe.of(cake, ["jam", "mats", "are"]) is none
  expect Recipe.of(cake, []) is none
}

test "par leaves out a word that wasn't needed" {
  expect Recipe.of(cake, ["jam", "jam", "mats", "are", "amp"])?.par() == 4
}

test "the next word skips what the player has covered some other way" {
  recipe = Recipe.of(cake, ["jam", "mats", "are", "amp"]) else panic("the words cover the cake")
  expect recipe.next_word([]) == "jam"
  expect recipe.next_word(game.replay(cake, ["amp", "jar"]).glazed) == "mats"
  expect recipe.next_word(game.replay(cake, ["jam", "mates"]).glazed) == "are"
  expect recipe.next_word(game.replay(cake, ["jam", "mates", "mar"]).glazed) == "amp"
  expect recipe.next_word(recipe.solution.glazed) is none
}
