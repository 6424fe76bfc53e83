// Reads the saved text, and gets what it can out of one that's damaged.
import json
import ./notebook { Attempt, Notebook }

// Returns none if the text is damaged.
pub fn read_whole(text: Str) -> Notebook? {
  whole = try json.try_decode<Notebook>(text)

  // A list whose name is damaged is skipped as unknown, which would pass for having no cakes.
  if whole.attempts.is_empty() and not cakes_in(text).is_empty() { none } else { whole }
}

// Every cake that can be read in the text, and any others that the page had read before.
pub fn merged(known: Notebook, text: Str) -> Notebook {
  claim every cake in cakes_in(text) { result.attempts.has(cake) }
  claim every cake in known.attempts { result.attempts.any(other => other.order == cake.order) }

  found = cakes_in(text)
  others = known.attempts.filter(cake => not found.any(other => other.order == cake.order))
  Notebook { attempts: others + found }
}

// The damage may have left text that isn't JSON, so this tries to read a cake at every brace.
fn cakes_in(text: Str) -> List<Attempt> {
  var attempts = List<Attempt>()
  for at, byte in text.bytes {
    if byte != '{' { continue }
    object = first_object(text[at..]) else continue
    if json.try_decode<Attempt>(object) is some(attempt) { attempts.push(attempt) }
  }

  attempts
}

// The text as far as the brace that closes its first one.
fn first_object(text: Str) -> Str? {
  var depth = 0, is_quoted = false, is_escaped = false
  for at, byte in text.bytes {
    match byte {
      _ if is_escaped => is_escaped = false
      '\\' => is_escaped = true
      '"' => is_quoted = not is_quoted
      '{' if not is_quoted => depth += 1
      '}' if not is_quoted => depth -= 1
      else => {}
    }

    if depth == 0 { return text[..=at] }
  }

  none
}
