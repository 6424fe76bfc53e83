import ./helpers { long_words, short_words, words_of }
import ./notebook { Help }

const order = Order { tin: :classic, number: 1 }
const as_short = words_of("stem plant dahlia border lily")
const at_first = Attempt { order, words: ["stem"] }

fn after_both(theirs: Attempt, ours: Attempt) -> Attempt {
  var ledger = Ledger {
    saved: Notebook { attempts: [at_first] },
    unsaved: Notebook { attempts: [ours] },
  }

  ledger.take_in(Notebook { attempts: [theirs] })
  ledger.notes().attempt(order)
}

fn finished(best: [Text], hints: Int) -> Attempt {
  Attempt { order, best, best_made_with: Help { hints } }
}

test "the better best finish is the medal, then the shorter, then the saved one" {
  (theirs, ours, is_ours) = each(
    (finished(short_words, 1), finished(as_short, 0), true),
    (finished(short_words, 0), finished(as_short, 1), false),
    (finished(short_words, 0), finished(as_short, 0), false),
    (finished(short_words, 2), finished(as_short, 1), false),
    (finished(long_words, 0), finished(short_words, 3), true),
    (finished(short_words, 3), finished(long_words, 0), false),
    (finished([], 0), finished(long_words, 1), true),
    (finished(long_words, 1), finished(["stem"], 0), false),
  )

  expect after_both(theirs, ours)
    == Attempt { ..(if is_ours { ours } else { theirs }), words_made_with: Help { hints: 0 } }
}

fn hinted(hints: [(Text, u8)]) -> Attempt { Attempt { order, hints: Map.of(hints, it => it) } }

test "both tabs' hints and recipe marks are kept, and a letter that both gave counts once" {
  theirs = hinted([("stem", 2), ("plant", 1)])
  ours = Attempt { ..hinted([("stem", 1), ("plant", 3), ("lily", 1)]), has_seen_recipe: true }
  both = after_both(theirs, ours)
  expect both.hints == hinted([("stem", 2), ("plant", 3), ("lily", 1)]).hints
  expect both.has_seen_recipe and after_both(ours, theirs).has_seen_recipe
}

test "a medal that was saved with no best outlasts the other tab's hints and longer finish" {
  no_best = Attempt { order, words: short_words }
  helped = Attempt { ..finished(long_words, 1), hints: hinted([("stem", 1)]).hints }
  both = each(after_both(no_best, helped), after_both(helped, no_best))
  expect both.best == short_words and both.best_help() == Help { hints: 0 }
}

test "a cake that only one tab has changed is as that tab left it" {
  changed = Attempt { order, words: ["me"] }
  expect after_both(at_first, changed) == changed and after_both(changed, at_first) == changed
}
