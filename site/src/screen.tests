// No cake spells a listed word along a row.
import test_tabs { css }
import ./baker { Order, rows_of }
import ./helpers { fingerprint, follow_hints, open_cake, saved_cake, saved_text, score, shelved }

// The owner's list. It's kept apart from the one in screen.stet, so that a slip in either shows.
const listed = """
  BITCH CHINK COCK COON CUNT DYKE FAG FUCK GOOK HOMO KIKE NAZI NIGG PAKI PENIS PORN RAPE RETARD SHIT
  SLUT TWAT WHORE WOP
  """

pub fn listed_in(rows: [Text]) -> List<Text> {
  rows.filter(row => listed.words().list().any(word => row.upper_ascii().contains(word)))
}

pub const replaced_in_first_year: List<Order> = [
  Order { tin: :petite, number: 169 },
  Order { tin: :classic, number: 22 },
  Order { tin: :classic, number: 121 },
  Order { tin: :classic, number: 213 },
  Order { tin: :classic, number: 215 },
  Order { tin: :grand, number: 72 },
  Order { tin: :grand, number: 153 },
  Order { tin: :grand, number: 189 },
  Order { tin: :grand, number: 341 },
]

const replaced_later: List<Order> = [
  Order { tin: :classic, number: 716 },
  Order { tin: :grand, number: 766 },
  Order { tin: :grand, number: 773 },
]

test "the cakes that had a listed word have none, and their theme's words cover them in par" {
  order = each(replaced_in_first_year + replaced_later)
  solution = baker.bake(order).solution
  expect listed_in(rows_of(solution.cake)) == []
  expect solution.is_finished() and solution.pours.size == order.tin.par
  expect solution.words().all(word => order.theme().words().has(word))
}

test "Grand 72 keeps its theme, its par and its size" {
  order = Order { tin: :grand, number: 72 }
  recipe = baker.bake(order)
  expect order.theme().clue == "Once upon a time"
  expect recipe.par() == 7 and recipe.cake().size == 45
}

test "the screen finds each word in any row and at any place, but not backward or across rows" {
  for word in listed.lower_ascii().words() {
    for before in 0..=10 - word.size {
      row = "{"x".repeat(before)}{word}".pad_end(10, fill: 'x')
      for rows in [[row, "x", "x"], ["x", row, "x"], ["x", "x", row]] {
        expect not passes(tiles.from_rows(rows))
      }
    }

    backward = word.bytes.reversed().utf8_lossy()
    expect passes(tiles.from_rows([word[..2], word[2..], backward]))
  }
}

test "the cakes that took their place stay as they are" {
  solutions = (replaced_in_first_year + replaced_later).map(order => baker.bake(order).solution)
  expect fingerprint(solutions.map(it => (rows_of(it.cake) + it.words()).join(" ")))
    == "19083689f40b7441"
}

test "a game that was saved on a replaced cake opens, and hints finish it" with test_tabs {
  set_time_limit(120s)
  words = "hose tulip pansy mint trowel"
  no_help = `"words_made_with":{"hints":0},"best_made_with":{"hints":0}`
  replaced = saved_cake(:classic, 121, words: words, best: words, more: no_help)
  other = saved_cake(:classic, 1, words: "stem")
  tab = open_cake(:classic, 121, saved: saved_text([replaced, other]))
  expect tab.texts(css("#rows li"))[..2] == ["L, C, S, N", "O, V, L, I, A"]
  expect score(tab) == "0 5 30"
  follow_hints(tab)
  expect score(tab) == "5 5 5 0" and shelved(tab) == ["★★★ 5 pours", "23 tiles to go"]
}
