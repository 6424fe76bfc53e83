import ./tiles { from_rows }

//   J A
//  T A M
// S E R P
const cake = from_rows(["ja", "tam", "serp"])

test "words that leave a tile bare aren't a recipe" {
  expect Recipe.of(cake, ["jam", "mats", "are"]) is none
  expect Recipe.of(cake, []) is none
}

test "par leaves out a word that wasn't needed" {
  expect Recipe.of(cake, ["jam", "jam", "mats", "are", "amp"])?.par() == 4
}
