// Keeps one press from also acting on something that it has just brought onto the screen.
import browser

// What had the focus when Escape, Enter or Space last went down.
var key_began_on: Element? = none

// Whether the pointer last went down on the island.
var began_on_island = false

// These listen on the way down from the window, since a keydown never comes up out of a dialog.
pub fn watch() {
  window.on_keydown(event => hear_key(event), capture: true)
  window.on_pointerdown(event => @began_on_island = is_on_island(event), capture: true)
  window.on_mousedown(event => hear_click(event), capture: true)
  window.on_click(event => hear_click(event), capture: true)
}

// A held key doesn't follow the focus to something new.
fn hear_key(event: KeyboardEvent) {
  if event.key is not ("Escape" | "Enter" | " ") { return }
  if not event.repeat { @key_began_on = document.active_element }
  if document.active_element != @key_began_on { discard(event) }
}

// The island acts as a finger lifts. The browser then sends that tap again as a mouse's, to
// whatever is there now. A click that a key made has a `detail` of 0.
fn hear_click(event: MouseEvent) {
  if @began_on_island and event.detail > 0 and not is_on_island(event) { discard(event) }
}

fn is_on_island(event: Event) -> Bool { event.target?.as<Element>()?.id == "island" }

fn discard(event: Event) {
  event.prevent_default()
  event.stop_propagation()
}
