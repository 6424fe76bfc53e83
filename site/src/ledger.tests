import ./notebook { Help }

const order = Order { tin: :classic, number: 1 }
const five: List<Text> = ["stem", "dahlia", "plant", "border", "lily"]
const other_five: List<Text> = ["stem", "plant", "dahlia", "border", "lily"]
const six: List<Text> = ["me", "stem", "dahlia", "plant", "border", "lily"]
const at_first = Attempt { order, words: ["stem"] }

fn after_both(theirs: Attempt, ours: Attempt) -> Attempt {
  var ledger = Ledger {
    saved: Notebook { attempts: [at_first] },
    unsaved: Notebook { attempts: [ours] },
  }

  ledger.take_in(Notebook { attempts: [theirs] })
  ledger.kept().attempt(order)
}

fn finished(best: [Text], hints: Int) -> Attempt {
  Attempt { order, best, best_made_with: Help { hints } }
}

test "the better best finish is the medal, then the shorter, then the saved one" {
  (theirs, ours, is_ours) = each(
    (finished(five, 1), finished(other_five, 0), true),
    (finished(five, 0), finished(other_five, 1), false),
    (finished(five, 0), finished(other_five, 0), false),
    (finished(five, 2), finished(other_five, 1), false),
    (finished(six, 0), finished(five, 3), true),
    (finished(five, 3), finished(six, 0), false),
    (finished([], 0), finished(six, 1), true),
    (finished(six, 1), finished(["stem"], 0), false),
  )

  expect after_both(theirs, ours)
    == Attempt { ..(if is_ours { ours } else { theirs }), words_made_with: Help { hints: 0 } }
}

fn hinted(hints: [(Text, u8)]) -> Attempt { Attempt { order, hints: Map.of(hints, it => it) } }

test "both tabs' hints and recipe marks are kept, and a letter that both gave counts once" {
  theirs = hinted([("stem", 2), ("plant", 1)])
  ours = Attempt { ..hinted([("stem", 1), ("plant", 3), ("lily", 1)]), has_seen_recipe: true }
  both = after_both(theirs, ours)
  expect both.hints == hinted([("stem", 2), ("plant", 3), ("lily", 1)]).hints
  expect both.has_seen_recipe and after_both(ours, theirs).has_seen_recipe
}

test "a medal in the oldest saves outlasts the other tab's hints and longer finish" {
  oldest = Attempt { order, words: five }
  helped = Attempt { ..finished(six, 1), hints: hinted([("stem", 1)]).hints }
  both = each(after_both(oldest, helped), after_both(helped, oldest))
  expect both.best == five and both.best_help() == Help { hints: 0 }
}

test "a cake that only one tab has changed is as that tab left it" {
  changed = Attempt { order, words: ["me"] }
  expect after_both(at_first, changed) == changed and after_both(changed, at_first) == changed
}
