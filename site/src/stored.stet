// The notes as text in the browser's storage, which other tabs share, and which may be damaged or
// full.
import storage
import widgets/toasts
import ./notebook { Notebook }
import ./rescue

pub const key = "glaze"

// This parses and writes the text. It sets damaged text aside, under "glaze.unread", before it
// saves.
live slot = storage.slot(key, Notebook {}, from_text: rescue.read_whole, shows_notice: false)

// The text as this tab last read it or wrote it. Any other text is the work of another tab.
var known_text = Storage.get(:local, key)

// The notes that the page opens with.
pub fn first_notes() -> Notebook { whole_notes() else rescued(Notebook {}) }

task check_the_first_text {
  if @slot.is_unreadable { report_damage() }
}

// Returns none if no other tab has changed the text. `known` is the notes that were in it before,
// which stand in for any that damage has taken.
pub fn newer_notes(known: Notebook) -> Notebook? {
  text = Storage.get(:local, key)
  if text == @known_text { return none }
  @known_text = text
  @slot.read_again()
  if whole_notes() is some(notes) { return notes }
  report_damage()
  rescued(known)
}

// Returns false if the browser wouldn't take them.
pub fn write(notes: Notebook) -> Bool {
  @slot.set(notes)
  if @slot.has_failed { return false }
  @known_text = Storage.get(:local, key)
  true
}

// The notes in `known_text`, or none if it's damaged.
fn whole_notes() -> Notebook? {
  text = @known_text else return Notebook {}

  // After a failed save, the slot keeps the value that it was given, whatever other tabs save.
  if @slot.has_failed { return rescue.read_whole(text) }
  if @slot.is_unreadable { none } else { @slot.value }
}

fn rescued(known: Notebook) -> Notebook { rescue.merged(known, @known_text else "") }

fn report_damage() {
  toasts.show("Some saved cakes couldn't be read.", kind: :warning, duration: 0s)
}
