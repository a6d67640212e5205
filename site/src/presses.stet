// Keeps one press from also acting on something that it has just brought onto the screen.
import browser

// What had the focus when Escape, Enter or Space last went down.
var key_began_on: Element? = none

// These listen on the way down from the window, since a keydown never comes up out of a dialog.
pub fn watch() { window.on_keydown(event => hear_key(event), capture: true) }

// A held key doesn't follow the focus to something new.
fn hear_key(event: KeyboardEvent) {
  if event.key is not ("Escape" | "Enter" | " ") { return }
  if not event.repeat { @key_began_on = document.active_element }
  if document.active_element != @key_began_on { discard(event) }
}

fn discard(event: Event) {
  event.prevent_default()
  event.stop_propagation()
}
