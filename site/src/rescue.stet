// Reads the saved text, and gets what it can out of one that's damaged.
import json
import ./baker { Order }
import ./medal
import ./notebook { Attempt, Notebook }
import ./puzzle { Puzzle }

// Returns none if the text is damaged, as it is if it names a cake twice.
pub fn read_whole(text: Str) -> Notebook? {
  claim if result is some(notes) { names_each_once(notes.attempts) }

  whole = try json.try_decode<Notebook>(text)
  var named = Set<Order>()
  for cake in whole.attempts {
    if named.has(cake.order) { return none }
    named.add(cake.order)
  }

  // A list whose name is damaged is skipped as unknown, which would pass for having no cakes.
  if whole.attempts.is_empty() and not cakes_in(text).is_empty() { none } else { whole }
}

// Every cake that can be read in the text, and any others that the page had read before.
pub fn merged(known: Notebook, text: Str) -> Notebook {
  claim every cake in cakes_in(text) { cakes_in(text).has(result.attempt(cake.order)) }
  claim every cake in known.attempts { result.attempts.any(other => other.order == cake.order) }
  claim if names_each_once(known.attempts) { names_each_once(result.attempts) }

  // Whatever else is in the text, a cake that can be read with a medal is played with a medal.
  claim every cake in cakes_in(text) {
    if Puzzle.named(cake.order) returns solved {
      keeps_medal(solved, cake, result.attempt(cake.order))
    }
  }

  found = one_of_each(cakes_in(text))
  named = Set.of(found.map(cake => cake.order))
  others = known.attempts.filter(cake => not named.has(cake.order))
  Notebook { attempts: others + found }
}

// Where several entries name one cake, this guesses which is really its own.
fn one_of_each(cakes: [Attempt]) -> List<Attempt> {
  claim names_each_once(result)
  claim every kept in result { cakes.has(kept) }
  claim every cake in cakes { result.any(kept => kept.order == cake.order) }
  claim every cake in cakes {
    if Puzzle.named(cake.order) returns solved {
      every kept in result { kept.order != cake.order or keeps_medal(solved, cake, kept) }
    }
  }

  var chosen = Map<Order, Int>()
  for at, cake in cakes {
    invariant every order, place in chosen { 0 <= place < at and cakes[place].order == order }
    invariant every entry in cakes[..at] { chosen.has(entry.order) }
    invariant every entry in cakes[..at] {
      if Puzzle.named(entry.order) returns solved and chosen.get(entry.order) is some(place) {
        keeps_medal(solved, entry, cakes[place])
      }
    }

    if chosen.get(cake.order) is some(earlier) and outranks(cakes[earlier], cake) { continue }
    chosen[cake.order] = at
  }

  var kept = List<Attempt>()
  for at, cake in cakes {
    invariant every entry in kept {
      chosen.get(entry.order) is some(place) and place < at and identical(cakes[place], entry)
    }

    invariant every order, place in chosen { place >= at or kept.any(it => it.order == order) }

    if chosen.get(cake.order) == at { kept.push(cake) }
  }

  kept
}

// The better best finish wins, and then the more glaze.
fn outranks(earlier: Attempt, later: Attempt) -> Bool {
  require earlier.order == later.order
  claim if Puzzle.named(later.order) returns solved {
    if result { keeps_medal(solved, later, earlier) } else { keeps_medal(solved, earlier, later) }
  }

  // Text that has been doubled would otherwise have all its cakes baked.
  if have_same_games(earlier, later) { return false }
  solved = Puzzle.named(later.order)
  if medal.has_better_finish(solved, earlier, later) { return true }
  if medal.has_better_finish(solved, later, earlier) { return false }
  earlier.game(solved.cake()).glazed.size > later.game(solved.cake()).glazed.size
}

fn have_same_games(a: Attempt, b: Attempt) -> Bool {
  is_same_game = a.words == b.words and a.help() == b.help()
  is_same_game and a.best == b.best and a.best_help() == b.best_help()
}

spec fn names_each_once(cakes: [Attempt]) -> Bool {
  every later in 0..cakes.size {
    every earlier in 0..later { cakes[earlier].order != cakes[later].order }
  }
}

spec fn keeps_medal(solved: Puzzle, entry: Attempt, kept: Attempt) -> Bool {
  medal.is_held(solved, kept) or not medal.is_held(solved, entry)
}

// The damage may have left text that isn't JSON, so this tries to read a cake at every brace. It
// works backward, so that no object has to be searched again for those that are around it.
fn cakes_in(text: Str) -> List<Attempt> {
  var attempts = List<Attempt>(), closers = Map<Int, Int>()
  for start, byte in reverse text.bytes {
    if byte != '{' { continue }
    end = closing_brace(text, start, closers) else continue
    closers[start] = end
    if json.try_decode<Attempt>(text[start..=end]) is some(attempt) { attempts.push(attempt) }
  }

  attempts.reversed()
}

// `closers` says where each later brace is closed, if it ever is.
fn closing_brace(text: Str, start: Int, closers: Map<Int, Int>) -> Int? {
  var at = start + 1, is_quoted = false
  while at < text.size {
    match text[at] {
      '\\' => at += 1
      '"' => is_quoted = not is_quoted
      '{' if not is_quoted => at = try closers.get(at)
      '}' if not is_quoted => return at
      else => {}
    }

    at += 1
  }

  none
}
