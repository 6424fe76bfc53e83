import ./baker { Tin }
import ./helpers { long_words, saved_text, short_words }
import ./notebook { Help }

// ORDER is also the name of a field, and the last word has all that could confuse a search.
const cakes: List<Attempt> = [
  Attempt { order: Order { tin: :classic, number: 1 }, words: ["stem"], has_seen_recipe: true },
  Attempt {
    order: Order { tin: :petite, number: 20 },
    best: ["whale", "tide"],
    hints: Map.of(["order"], word => (Text(word), u8(2))),
    best_made_with: Help { hints: 1 },
  },
  Attempt { order: Order { tin: :grand, number: 300 }, words: ["me", `é}"{{\`] },
]

fn loaded(text: Str) -> List<Attempt> { (read_whole(text) else merged(Notebook {}, text)).attempts }

test "a cake is kept whenever its own text is whole, whichever byte is lost, changed or cut at" {
  whole = json.encode(Notebook { attempts: cakes })
  expect read_whole(whole)?.attempts == cakes
  for at in 0..whole.size {
    (before, after) = (whole.bytes[..at], whole.bytes[at + 1..])
    changed =
      ["", "x", "7", ",", `"`, `\`, `{`, `}`, "[", "]"].map(it => concat([before, it, after]))
    for bytes in changed + [concat([before])] {
      text = bytes.utf8_lossy()
      intact = cakes.filter(cake => text.contains(json.encode(cake)))
      expect (text, loaded(text).filter(cake => intact.has(cake))) == (text, intact)
    }
  }
}

test "any cakes come back from a text that's damaged at both ends" (drawn: List<Attempt>) {
  attempts = Map.of(drawn, cake => (cake.order, cake)).values()
  whole = json.encode(Notebook { attempts })
  expect read_whole(whole)?.attempts == attempts
  expect loaded(whole[1..whole.size - 1]) == attempts
}

const medals: List<Attempt> = [
  Attempt { order: Order { tin: :classic, number: 1 }, best: short_words },
  Attempt { order: Order { tin: :petite, number: 1 }, words: ["whale", "lobster", "lagoon"] },
]

// The copy of the medal's words has a hint, so it's a worse finish that looks just as good.
test "damage to one cake's text takes no other's medal, and lists no cake twice" {
  set_time_limit(120s)
  victim = json.encode(
    each(
      Attempt { order: Order { tin: :classic, number: 8 }, words: ["pier"] },
      Attempt { order: Order { tin: :petite, number: 12 }, words: ["he"] },
      Attempt {
        ..medals[0],
        order: Order { tin: :grand, number: 1 },
        best_made_with: Help { hints: 1 },
      },
    )
  )

  var damages = Tin.all.flat_map(from => Tin.all.map(to => victim.replace(from.name, to.name)))
  for at in 0..victim.size {
    for byte in ["", "0", "1", "2", " ", ",", `"`, `{`, `}`, "]"] {
      damages.push("{victim[..at]}{byte}{victim[at + 1..]}")
    }
  }

  (place, is_cut_short) = (each(0..=2), each(false, true))
  for damaged in damages {
    var entries = medals.map(cake => json.encode(cake))
    entries.insert(place, damaged)
    whole = saved_text(entries)
    text = if is_cut_short { whole[..whole.size - 1] } else { whole[..] }
    notes = Notebook { attempts: loaded(text) }
    expect (text, medals.map(cake => notes.attempt(cake.order))) == (text, medals)
    expect Set.of(notes.attempts.map(cake => cake.order)).size == notes.attempts.size
  }
}

const first = Attempt { order: Order { tin: :classic, number: 1 } }

// Each is kept in place of any that's listed after it. The last has another cake's finish.
const likeliest_first: List<Attempt> = [
  Attempt { ..first, best: short_words },
  Attempt { ..first, best: short_words, best_made_with: Help { hints: 1 }, words: ["stem"] },
  Attempt { ..first, best: short_words, best_made_with: Help { hints: 2 } },
  Attempt { ..first, best: long_words, words: long_words },
  Attempt { ..first, words: ["stem"] },
  Attempt { ..first, words: ["me", "mad"] },
  Attempt { ..first, best: ["whale", "lobster", "lagoon"], words: ["whale", "lobster", "lagoon"] },
]

fn loaded_from(attempts: [Attempt]) -> List<Attempt> { loaded(json.encode(Notebook { attempts })) }

test "of two entries, the medal is kept, else the shorter finish, else the more glaze, in its place" {
  other = cakes[1]
  for at, kept in likeliest_first {
    for dropped in likeliest_first[at + 1..] {
      expect loaded_from([kept, other, dropped]) == [kept, other]
      expect loaded_from([dropped, other, kept]) == [other, kept]
    }
  }
}

test "of entries that are as good, the last is kept, and even the same one twice is damage" {
  equals = ["zoo", "pier", "whale"].map(word => Attempt { ..first, words: [word] })
  expect loaded_from(equals) == [equals[2]]
  expect read_whole(json.encode(Notebook { attempts: [first, first] })) is none
  expect loaded_from([first, first]) == [first]
}
