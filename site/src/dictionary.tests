import ./advice
import ./helpers { fingerprint }

test "words have their regular endings" {
  for form in "cakes berries trays peaches boxes stirs".words() { expect has(form) }
  for form in "baked baking dripped dripping poured fried frying".words() { expect has(form) }
  for form in "agreeing hoeing mixed chewed sweeter nicest hotter".words() { expect has(form) }
}

test "irregular forms are listed, and the rules don't make them up" {
  for form in "ate eaten ran running geese loaves admitted".words() { expect has(form) }
  for form in "eated runned bakeing driped berrys peachs hoter".words() { expect not has(form) }
}

test "only a whole word in lower case is a word" {
  for text in ["", "a", "cak", "Cake", "cake ", "café", "zzzz"] { expect not has(text) }
}

test "a prefix is the start of some word, or all of it" {
  for letters in ["", "cak", "cake", "zucchin"] { expect has_prefix(letters) }
  for letters in ["cakq", "cakess", "zzz"] { expect not has_prefix(letters) }
}

test "there are over 30,000 words, in order, and all are plain letters" {
  expect words.size > 30_000
  expect words.all(word => word.size >= 2 and word.bytes.all(letter => letter is 'a'..='z'))
  for i in 1..words.size { expect words[i - 1] < words[i] }
}

test "every word is found, and the field takes it whole" {
  expect words.filter(word => not has(word) or advice.letters_of(word) != word) == []
}

// The baker serves the cake that hides the most words, so adding or removing a single word changes
// some cakes, and breaks their links and saved games. Don't just update this. To add words, put
// them in a new list that `has` reads and the baker's `word_count` doesn't.
test "the words that cakes are baked from stay as they are" {
  expect fingerprint(words) == "7e2378524bcd43d2"
}
