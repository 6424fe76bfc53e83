// Keeps the notes in the browser's storage, which other tabs share, and which may be full.
import storage
import widgets/toasts
import ./baker { Order }
import ./flowing
import ./ledger { Ledger }
import ./notebook { Notebook }
import ./rescue
import ./warning

const key = "glaze"

// It sets damaged text aside, under "glaze.unread", before it saves.
live slot = storage.slot(key, Notebook {}, from_text: rescue.read_whole, shows_notice: false)
live other_tabs = storage.watch(key, on.outside_change: read_again())

// The saved text that `notes` has taken in.
var last_text = Storage.get(:local, key)
var notes = Ledger { saved: whole() else rescue.merged(Notebook {}, @last_text else "") }

pub live kept = @notes.kept()

task check_the_first_text {
  if @slot.is_unreadable { report_damage() }
}

fn report_damage() {
  toasts.show("Some saved cakes couldn't be read.", kind: :warning, duration: 0s)
}

// A tab that was asleep can miss what another one saved, so each move begins with this.
pub fn read_again() {
  newest = Storage.get(:local, key)
  if newest == @last_text { return }
  @last_text = newest
  @slot.read_again()
  flowing.settle()
  found = whole()
  if found is none { report_damage() }
  @notes.take_in(found else rescue.merged(@notes.saved, newest else ""))
}

// The notes in `last_text`, or none if it's damaged.
fn whole() -> Notebook? {
  written = @last_text else return Notebook {}

  // After a failed save, the slot keeps the value that it was given, whatever other tabs save.
  if @slot.has_failed { return rescue.read_whole(written) }
  if @slot.is_unreadable { none } else { @slot.value }
}

// `make_change` only changes this order's notes.
pub fn change(order: Order, make_change: fn(edit Notebook)) {
  var changed = copy @kept
  make_change(edit changed)
  if changed != @kept { @notes.unsaved.put(changed.attempt(order)) }
  save_unsaved()
}

// Tries to save all of this tab's unsaved work.
pub fn save_unsaved() {
  if @notes.unsaved.attempts.is_empty() { return }
  @slot.set(@kept)
  warning.after_saving(:cakes, @slot.has_failed)
  if @slot.has_failed { return }
  @last_text = Storage.get(:local, key)
  @notes = Ledger { saved: @kept }
}
