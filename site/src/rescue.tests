import ./baker { Order }
import ./notebook { Help }

// ORDER is also the name of a field, and the last word has all that could confuse a search.
const cakes: List<Attempt> = [
  Attempt { order: Order { tin: :classic, number: 1 }, words: ["stem"], has_seen_recipe: true },
  Attempt {
    order: Order { tin: :petite, number: 20 },
    best: ["whale", "tide"],
    hints: Map.of(["order"], word => (Text(word), u8(2))),
    best_made_with: Help { hints: 1 },
  },
  Attempt { order: Order { tin: :grand, number: 300 }, words: ["me", `é}"{{\`] },
]

fn loaded(text: Str) -> List<Attempt> { (read_whole(text) else merged(Notebook {}, text)).attempts }

test "a cake is kept whenever its own text is whole, whichever byte is lost, changed or cut at" {
  whole = json.encode(Notebook { attempts: cakes })
  expect read_whole(whole)?.attempts == cakes
  for at in 0..whole.size {
    (before, after) = (whole.bytes[..at], whole.bytes[at + 1..])
    changed =
      ["", "x", "7", ",", `"`, `\`, `{`, `}`, "[", "]"].map(it => concat([before, it, after]))
    for bytes in changed + [concat([before])] {
      text = bytes.utf8_lossy()
      intact = cakes.filter(cake => text.contains(json.encode(cake)))
      expect (text, loaded(text).filter(cake => intact.has(cake))) == (text, intact)
    }
  }
}

test "any cakes come back from a text that's damaged at both ends" (attempts: List<Attempt>) {
  whole = json.encode(Notebook { attempts })
  expect read_whole(whole)?.attempts == attempts
  expect loaded(whole[1..whole.size - 1]) == attempts
}
