// Says that a save failed. A slot's own notice won't do, since once that's been dismissed, it stays
// away until a save has worked.
import widgets/toasts

pub type Subject = cakes | sound

// The subjects whose last save failed. The warning stays up while there are any.
var failing = Set<Subject>()

pub fn after_saving(subject: Subject, has_failed: Bool) {
  if has_failed {
    @failing.add(subject)
    show()
  } else {
    _ = @failing.swap_remove(subject)
    if @failing.is_empty() { show.stop() }
  }
}

// Only a toast with a button goes when its action stops, so this is how they don't pile up.
action show() {
  restart if running

  text = "Your changes couldn't be saved on this device."
  _ = await toasts.show_with_button(text, "OK", kind: :error, duration: 0s)
}
