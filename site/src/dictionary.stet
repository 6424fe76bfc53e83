// The built-in words. The lists in site/words have each word once, and the regular endings are
// added here. A form that doesn't follow these rules is spelled out in others.txt.

const nouns: Str = embed "../words/nouns.txt"
const verbs: Str = embed "../words/verbs.txt"
const adjectives: Str = embed "../words/adjectives.txt"
const others: Str = embed "../words/others.txt"

// Every word, in lower case and in order.
const words: List<Text> = all_forms()

pub fn has(word: Str) -> Bool { is_listed(words, word) }

// Whether more letters could turn this into a word, or it already is one.
pub fn has_prefix(letters: Str) -> Bool {
  first_from(words, letters) is some(word) and word.starts_with(letters)
}

pub fn all_where(is_wanted: fn(Str) -> Bool) -> List<Text> {
  claim every word: Text { result.has(word) == (has(word) and is_wanted(word)) }

  listed_where(words, is_wanted)
}

// A proof can't see that the built-in list is sorted, so this looks up each word that it returns.
fn listed_where(sorted: [Text], is_wanted: fn(Str) -> Bool) -> List<Text> {
  claim every word: Text {
    result.has(word) == (is_listed(sorted, word) and is_wanted(word))
  }

  sorted.filter(word => is_wanted(word) and is_listed(sorted, word))
}

// This takes the list as a parameter, since the built-in one is too large for a proof to look at.
fn is_listed(sorted: [Text], word: Str) -> Bool {
  claim if is_sorted(sorted) {
    result == any listed in sorted { listed == word }
  }

  first_from(sorted, word) == word
}

spec fn is_sorted(list: [Text]) -> Bool {
  every later in 0..list.size {
    every earlier in 0..later { list[earlier] <= list[later] }
  }
}

fn first_from(sorted: [Text], letters: Str) -> Str? {
  word = try sorted.get(sorted.partition_point(word => word < letters))
  word[..]
}

fn all_forms() -> List<Text> {
  claim is_sorted(result)

  var forms = Set<Text>()
  for word in others.words() { forms.add(word) }
  for word in nouns.words() { add_forms(edit forms, word, ["s"]) }
  for word in verbs.words() { add_forms(edit forms, word, ["s", "ed", "ing"]) }
  for word in adjectives.words() { add_forms(edit forms, word, ["er", "est"]) }
  forms.keys().sorted()
}

fn add_forms(edit forms: Set<Text>, word: Str, endings: [Str]) {
  forms.add(word)
  for ending in endings { forms.add(with_ending(word, ending)) }
}

fn with_ending(word: Str, ending: Str) -> Text {
  (stem, last) = (word[..word.size - 1], word[word.size - 1..])
  is_soft_y = last == "y" and not is_vowel(word[word.size - 2])
  if ending == "s" {
    is_hissed = ["s", "x", "z", "ch", "sh"].any(sound => word.ends_with(sound))
    return if is_soft_y { "{stem}ies" } else if is_hissed { "{word}es" } else { "{word}s" }
  }

  if ending == "ing" and ["ee", "oe", "ye"].any(pair => word.ends_with(pair)) { return "{word}ing" }
  if ending != "ing" and is_soft_y { return "{stem}i{ending}" }
  if last == "e" { return "{stem}{ending}" }
  if doubles_last_letter(word) { "{word}{last}{ending}" } else { "{word}{ending}" }
}

// That's so for a word with one vowel and then one consonant, such as "drip".
fn doubles_last_letter(word: Str) -> Bool {
  word.bytes.count(is_vowel) == 1
    and is_vowel(word[word.size - 2])
    and word[word.size - 1] is not 'w' | 'x' | 'y'
}

fn is_vowel(letter: u8) -> Bool { letter is 'a' | 'e' | 'i' | 'o' | 'u' }
