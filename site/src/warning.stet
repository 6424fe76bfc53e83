// Says that a save failed. A slot's own notice won't do, since once that's been dismissed, it stays
// away until a save has worked.
import widgets/toasts

pub type Subject = cakes | sound

var unsaved = Set<Subject>()

pub fn after_saving(subject: Subject, has_failed: Bool) {
  if has_failed {
    @unsaved.add(subject)
    show()
  } else {
    _ = @unsaved.swap_remove(subject)
    if @unsaved.is_empty() { show.stop() }
  }
}

// Only a toast with a button goes when its action stops, so this is how they don't pile up.
action show() {
  restart if running

  text = "Your changes couldn't be saved on this device."
  _ = await toasts.show_with_button(text, "OK", kind: :error, duration: 0s)
}
