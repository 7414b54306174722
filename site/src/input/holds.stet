// The keys and pointers that are being held down, which decide where one of Undo's steps ends and
// the next begins.
import browser
import ../current
import ../game
import ./hand

// The pointers that were pressed on a dial's slider, and the key that's turning a dial.
var held_pointers = Set<Int>()
var held_key: Text? = none

live is_dragging = hand.is_dragging or @held_pointers.size > 0
live is_held = @is_dragging or @held_key is not none

// Whatever a control does to the plan is one step, unless a drag or a key goes on.
task end_step {
  restart on current.trip.plan, game.phase, @is_held

  if not @is_held { current.end_step() }
}

pub fn hold_pointer(event: PointerEvent) {
  if event.button == 0 { @held_pointers.add(event.id) }
}

// These keys go on turning a dial for as long as they're down.
pub fn hold_key(event: KeyEvent) {
  turns = event.key.starts_with("Arrow") or event.key is "PageUp" | "PageDown" | "Enter"
  if event.repeat or not turns { return }
  if not @is_dragging { current.end_step() }
  @held_key = event.key
}

// The window listens, since a dial may have gone by the time that it's let go.
pub fn watch_for_releases() {
  window.on_pointerup(event => @held_pointers.swap_remove(event.pointer_id), capture: true)
  window.on_pointercancel(event => @held_pointers.swap_remove(event.pointer_id), capture: true)
  window.on_keyup(event => if @held_key == event.key { @held_key = none }, capture: true)
  window.on_blur(_ => {
    @held_pointers.clear()
    @held_key = none
  })
}
