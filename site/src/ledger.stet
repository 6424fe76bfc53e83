// A tab's account of what's saved, and of the work that it hasn't been able to save.
import ./baker { Order }
import ./medal
import ./notebook { Attempt, Notebook }
import ./promises { no_finish_beats_the_fewest }
import ./puzzle { Puzzle }

pub data Ledger {
  // What the browser's storage had when this tab last read it or wrote it.
  saved: Notebook = Notebook {},
  // This tab's notes on each cake that it has changed since it last saved.
  unsaved: Notebook = Notebook {},
}

// What the tab shows, and what its next move tries to save.
pub fn Ledger.notes(self) -> Notebook {
  claim every order: Order {
    result.attempt(order)
      == (if @unsaved.has(order) { @unsaved.attempt(order) } else { @saved.attempt(order) })
  }

  others = @saved.attempts.filter(attempt => not @unsaved.has(attempt.order))
  Notebook { attempts: others + @unsaved.attempts }
}

// Catches up with what other tabs have saved.
pub fn Ledger.take_in(edit self, take newer: Notebook) {
  claim @saved == old newer and @unsaved.attempts.size == old @unsaved.attempts.size

  // Unsaved work stays as it is, unless another tab has changed that very cake.
  claim every at, ours in old @unsaved.attempts {
    now = @unsaved.attempts[at]
    now.order == ours.order
      and (now == ours or @saved.attempt(ours.order) != (old @saved).attempt(ours.order))
  }

  // A removed cake still has notes, so one that has none was lost when the storage was cleared.
  @unsaved.attempts = @unsaved.attempts.map(ours => {
    if not newer.has(ours.order) { return ours }
    reconciled(@saved.attempt(ours.order), newer.attempt(ours.order), ours)
  })

  @saved = newer
}

// The notes on one cake, which were `before` when this tab last looked.
fn reconciled(before: Attempt, theirs: Attempt, ours: Attempt) -> Attempt {
  if theirs == before { return ours }
  if ours == before { return theirs }
  joined(Puzzle.named(ours.order), theirs, ours)
}

// The notes on a cake that two tabs have both changed.
fn joined(solved: Puzzle, saved: Attempt, unsaved: Attempt) -> Attempt {
  spec cake = solved.cake()
  claim result.order == saved.order
  claim result.words == saved.words and result.help() == saved.help()

  // Neither tab's help is forgotten.
  claim result.has_seen_recipe == (saved.has_seen_recipe or unsaved.has_seen_recipe)
  claim every word: Text {
    (result.hints.get(word) else 0)
      == max(saved.hints.get(word) else 0, unsaved.hints.get(word) else 0)
  }

  // No medal is lost or made up, and no finish gives way to a longer one.
  claim medal.is_held(solved, result)
    == (medal.is_held(solved, saved) or medal.is_held(solved, unsaved))

  claim every either in [saved, unsaved] {
    if either.noted_best(cake) is some(finish) {
      result.noted_best(cake) is some(best) and best.pours.size <= finish.pours.size
    }
  }

  // A medal never wins over a shorter finish, since there is none.
  prove every either in [saved, unsaved] {
    if either.noted_best(cake) is some(finish) { finish.pours.size >= solved.fewest }
  } by {
    if either.noted_best(cake) is some(finish) { no_finish_beats_the_fewest(solved, finish) }
  }

  var hints = saved.hints
  for word, letters in unsaved.hints { hints[word] = max(letters, hints.get(word) else 0) }

  // If neither has a finish, `best` stays as it was saved.
  better = if medal.has_better_finish(solved, unsaved, saved) { unsaved } else { saved }
  winner = better.best_finish(solved.cake())

  Attempt {
    ..saved,
    hints,
    has_seen_recipe: saved.has_seen_recipe or unsaved.has_seen_recipe,
    words_made_with: saved.help(),
    best: winner?.words else saved.best,
    best_made_with: winner?.help else saved.best_help(),
  }
}
