// This tab's notes. A change goes into the ledger as unsaved work, and stays there until a save
// works.
import ./baker { Order }
import ./ledger { Ledger }
import ./moves { Move }
import ./notebook { Notebook }
import ./puzzle { Puzzle }
import ./stored
import ./tiles { Tile }
import ./warning

var ledger = Ledger { saved: stored.first_notes() }

// What the page shows: the saved notes, with this tab's unsaved work on top.
pub live notes = @ledger.notes()

// Takes in what other tabs have saved. Returns false if there was nothing new.
pub fn read_again() -> Bool {
  newer = stored.newer_notes(@ledger.saved) else return false
  @ledger.take_in(newer)
  true
}

// `cake` is the one that the order names.
pub fn play(order: Order, cake: [Tile], move: Move) {
  var changed = copy @notes
  changed.play(order, cake, move)
  save_change(order, changed)
}

pub fn remove(order: Order) {
  var changed = copy @notes
  changed.remove(order, Puzzle.named(order))
  save_change(order, changed)
}

// A move and a removal are both proved to change just one cake. The whole notebooks are compared,
// since bringing that cake to the front of My cakes is a change too.
fn save_change(order: Order, changed: Notebook) {
  if changed != @notes { @ledger.unsaved.put(changed.attempt(order)) }
  save_unsaved()
}

// Tries to save all of this tab's unsaved work.
pub fn save_unsaved() {
  if @ledger.unsaved.attempts.is_empty() { return }
  is_saved = stored.write(@notes)
  warning.after_saving(:cakes, not is_saved)
  if is_saved { @ledger = Ledger { saved: @notes } }
}
