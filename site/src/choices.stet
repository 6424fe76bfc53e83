// The words that could be poured on a cake, given enough glaze.
import ./dictionary
import ./finishing { can_finish, glaze_after }
import ./flow { more_glaze_only_helps, reaches }
import ./game { counts }
import ./mask {
  Mask, Spelling, everywhere, flow_of, has_places, is_mask_of, more_glaze_flows_wider, spells,
}
import ./masking { finishes_agree, flows_agree, is_spelled, pours_agree }
import ./search { after, finishes, more_only_helps }
import ./tiles { Tile }

pub data Choice { word: Text, spelling: Spelling }

// They're in alphabetical order.
pub fn on(cake: [Tile]) -> List<Choice> {
  proved require has_places(cake)
  claim are_all_choices(cake, result)

  // Nearly every word is ruled out by two of its letters, which is far quicker than spelling it.
  pairs = letter_pairs(cake)
  likely = dictionary.all_where(word => has_only(pairs, word))
  prove every word: Text {
    if dictionary.has(word) and is_spelled(cake, cake, word) { likely.has(word) }
  } by {
    if cake.first_where(tile => reaches(cake, cake, word, word.size - 1, tile)) is some(tile) {
      a_stream_has_only_pairs(cake, pairs, word, word.size - 1, tile)
    }
  }

  var choices = List<Choice>()
  for at, word in likely {
    invariant every choice in choices {
      dictionary.has(choice.word) and spells(cake, choice.spelling, choice.word)
    }

    invariant every done in likely[..at] {
      if is_spelled(cake, cake, done) {
        any choice in choices { choice.word == done }
      }
    }

    spelling = mask.spelling(cake, word)
    proof a_spelled_word_flows(cake, word, spelling)
    if mask.widest_flow(spelling) != 0 { choices.push(Choice { word, spelling }) }
  }

  choices
}

// Says for each two letters whether glaze can run from the one into the other.
fn letter_pairs(cake: [Tile]) -> List<Bool> {
  claim has_all_pairs(cake, result)

  var pairs = List.filled(256 * 256, false)
  for from in cake {
    for to in cake {
      if from.runs_into(to) { pairs[pair(from.letter, to.letter)] = true }
    }
  }

  pairs
}

fn pair(first: u8, second: u8) -> Int { 256 * Int(first) + Int(second) }

fn has_only(pairs: [Bool], word: Str) -> Bool {
  require pairs.size == 256 * 256
  claim result == every at in 1..word.size { pairs[pair(word[at - 1], word[at])] }

  for at in 1..word.size {
    if not pairs[pair(word[at - 1], word[at])] { return false }
  }

  true
}

pub spec fn are_all_choices(cake: [Tile], choices: [Choice]) -> Bool {
  every choice in choices {
    dictionary.has(choice.word) and spells(cake, choice.spelling, choice.word)
  }
    and every word: Text {
      if dictionary.has(word) and is_spelled(cake, cake, word) {
        any choice in choices { choice.word == word }
      }
    }
}

spec fn has_all_pairs(cake: [Tile], pairs: [Bool]) -> Bool {
  pairs.size == 256 * 256 and every from in cake {
    every to in cake {
      if from.runs_into(to) { pairs[pair(from.letter, to.letter)] }
    }
  }
}

proof fn a_stream_has_only_pairs(cake: [Tile], pairs: [Bool], word: [u8], step: Int, tile: Tile) {
  require has_all_pairs(cake, pairs) and reaches(cake, cake, word, step, tile)
  claim every at in 1..step + 1 { pairs[pair(word[at - 1], word[at])] }

  if step > 0
      and cake.first_where(it => it.runs_into(tile) and reaches(cake, cake, word, step - 1, it))
        is some(wet) {
    a_stream_has_only_pairs(cake, pairs, word, step - 1, wet)
  }
}

proof fn a_spelled_word_flows(cake: [Tile], word: [u8], spelling: Spelling) {
  require has_places(cake) and spells(cake, spelling, word)
  claim if is_spelled(cake, cake, word) { flow_of(everywhere, spelling) != 0 }

  spec whole = mask.of(cake, cake)
  flows_agree(cake, cake, whole, word, spelling)
  more_glaze_flows_wider(whole, everywhere, spelling)
}

// Searching the choices on masks has the same answer as pouring any words by the game's own rules.
pub proof fn searches_agree(
  cake: [Tile],
  choices: [Choice],
  whole: Mask,
  glazed: [Tile],
  glaze: Mask,
  pours: Int,
) {
  require has_places(cake) and are_all_choices(cake, choices)
  require is_mask_of(cake, whole, cake) and is_mask_of(cake, glaze, glazed)

  spec words = choices.map(choice => choice.spelling)
  claim finishes(whole, words, glaze, pours) == can_finish(cake, glazed, pours)

  decreases max(pours, 0)

  finishes_agree(cake, whole, glazed, glaze)
  if pours > 0 {
    prove every choice in choices {
      finishes(whole, words, after(glaze, choice.spelling), pours - 1)
        == can_finish(cake, glaze_after(cake, glazed, choice.word), pours - 1)
    } by {
      pours_agree(cake, glazed, glaze, choice.word, choice.spelling)
      searches_agree(
        cake,
        choices,
        whole,
        glaze_after(cake, glazed, choice.word),
        after(glaze, choice.spelling),
        pours - 1,
      )
    }

    prove every word: Text {
      if can_finish(cake, glaze_after(cake, glazed, word), pours - 1) {
        finishes(whole, words, glaze, pours)
      }
    } by {
      if counts(cake, glazed, word) {
        a_pour_is_a_choice(cake, choices, glazed, word)
      } else {
        searches_agree(cake, choices, whole, glazed, glaze, pours - 1)
        more_only_helps(whole, words, glaze, glaze, pours - 1, pours)
      }
    }
  }
}

proof fn a_pour_is_a_choice(cake: [Tile], choices: [Choice], glazed: [Tile], word: Text) {
  require are_all_choices(cake, choices) and counts(cake, glazed, word)
  require every wet in glazed { cake.has(wet) }
  claim any choice in choices { choice.word == word }

  if cake.first_where(it => reaches(cake, glazed, word, word.size - 1, it)) is some(tile) {
    more_glaze_only_helps(cake, glazed, cake, word, word.size - 1, tile)
  }
}
