// What the page says about the word that's being entered.
import ./dictionary
import ./game { Pour }

const longest_entry = 16

// Keeps just the letters of what was typed, in lower case.
pub fn letters_of(typed: Str) -> Text {
  letters = typed.lower_ascii().bytes.filter(letter => letter is 'a'..='z')
  letters[..min(letters.size, longest_entry)].utf8_lossy()
}

pub type Tone = neutral | ready | problem
pub data Advice { tone: Tone, text: Text }

// `was_tried` says that the player has asked to pour this, and so has finished typing it.
pub fn about(pour: Pour, was_tried: Bool) -> Advice {
  if pour.word.is_empty() { return Advice { tone: :neutral, text: where_to_start(pour) } }
  word = pour.word.upper_ascii()
  (tone, text): (Tone, Text) = match pour.refusal() {
    none => (:ready, "{word} will glaze {pour.fresh.size.with_noun("tile", "tiles")}.")
    some(:stalled) => (:problem, why_stalled(word, pour.letters_spelled()))
    some(:nothing_new) => (:problem, "{word} only runs over tiles that are already glazed.")
    some(:not_a_word) if was_tried => (:problem, "{word} isn't in the word list.")
    some(:not_a_word) if dictionary.has_prefix(pour.word) => (:neutral, "Keep spelling…")
    some(:not_a_word) => (:problem, "No word in the list starts with {word}.")
  }

  Advice { tone, text }
}

fn where_to_start(pour: Pour) -> Text {
  if pour.source.is_empty() {
    "Start in the top row, then spell sideways or downhill."
  } else {
    "Start in the top row, or on, beside or below any glaze."
  }
}

fn why_stalled(word: Str, spelled: Int) -> Text {
  missing = Char(word[spelled])
  if spelled == 0 { return "There is no {missing} within reach of the glaze." }
  "The glaze stops at {word[..spelled]}, with no {missing} beside or below it."
}
