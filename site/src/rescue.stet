// Reads the saved text, and gets what it can out of one that's damaged.
import json
import ./baker
import ./medal
import ./notebook { Attempt, Notebook }
import ./puzzle { Puzzle }

// Returns none if the text is damaged.
pub fn read_whole(text: Str) -> Notebook? {
  claim if result is some(notes) { names_each_once(notes.attempts) }

  whole = try json.try_decode<Notebook>(text)

  // A list whose name is damaged is skipped as unknown, which would pass for having no cakes.
  if whole.attempts.is_empty() and not cakes_in(text).is_empty() { none } else { whole }
}

// Every cake that can be read in the text, and any others that the page had read before.
pub fn merged(known: Notebook, text: Str) -> Notebook {
  claim every cake in cakes_in(text) { result.attempts.has(cake) }
  claim every cake in known.attempts { result.attempts.any(other => other.order == cake.order) }
  claim if names_each_once(known.attempts) { names_each_once(result.attempts) }

  // Whatever else is in the text, a cake that can be read with a medal is played with a medal.
  claim every cake in cakes_in(text) {
    if has_medal(cake) { has_medal(result.attempt(cake.order)) }
  }

  found = cakes_in(text)
  others = known.attempts.filter(cake => not found.any(other => other.order == cake.order))
  Notebook { attempts: others + found }
}

spec fn names_each_once(cakes: [Attempt]) -> Bool {
  every later in 0..cakes.size {
    every earlier in 0..later { cakes[earlier].order != cakes[later].order }
  }
}

spec fn has_medal(cake: Attempt) -> Bool { medal.is_held(Puzzle.of(baker.bake(cake.order)), cake) }

// The damage may have left text that isn't JSON, so this tries to read a cake at every brace. It
// works backward, so that no object has to be searched again for those that are around it.
fn cakes_in(text: Str) -> List<Attempt> {
  var attempts = List<Attempt>(), closers = Map<Int, Int>()
  for start, byte in reverse text.bytes {
    if byte != '{' { continue }
    end = closing_brace(text, start, closers) else continue
    closers[start] = end
    if json.try_decode<Attempt>(text[start..=end]) is some(attempt) { attempts.push(attempt) }
  }

  attempts.reversed()
}

// `closers` says where each later brace is closed, if it ever is.
fn closing_brace(text: Str, start: Int, closers: Map<Int, Int>) -> Int? {
  var at = start + 1, is_quoted = false
  while at < text.size {
    match text[at] {
      '\\' => at += 1
      '"' => is_quoted = not is_quoted
      '{' if not is_quoted => at = try closers.get(at)
      '}' if not is_quoted => return at
      else => {}
    }

    at += 1
  }

  none
}
