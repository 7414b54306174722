// Ignores the second half of a double tap or click, unless it's on the same control as the first.
// Stet drops some of those by itself, but a slider is set without waiting for a click.
import browser
import ../rules/vector { Vector }
import ./spot { spot_of }

// How soon after the first press ends, and how many pixels from there, a second can begin.
const double_time = 500ms
const double_reach = 30.0

// What the last press that counted was on, and where it ended, if that was only just now.
var pressed: Element? = none
var lifted_at: Vector? = none

// Whether the latest press of all is being ignored.
var is_ignoring = false

// The window listens, so that no control can be left out. An ignored finger can still scroll.
pub fn watch_for_doubles() {
  window.on_pointerdown(event => press(event), capture: true)
  window.on_pointerup(event => if not @is_ignoring { lift(spot_of(event)) }, capture: true)
  window.on_mousedown(event => drop_if_ignoring(event), capture: true)

  // A click that's made with a key has no count.
  window.on_click(event => if event.detail > 0 { drop_if_ignoring(event) }, capture: true)
}

fn press(event: MouseEvent) {
  target = event.target_element else return
  control: Element = target.closest("button") else target
  is_double = @lifted_at is some(first) and spot_of(event).distance_to(first) <= double_reach
  @is_ignoring = is_double and not is_repeat(control)
  if not @is_ignoring { (@pressed, @lifted_at) = (control, none) }
  drop_if_ignoring(event)
}

// Quick presses of one control each count, as on a step button or Undo. But a control that does
// something else each time is marked `data-once`, so that a double press can't do both things. The
// hint button is one, since each hint turns another dial.
fn is_repeat(control: Element) -> Bool {
  control.is_same_node(@pressed) and not control.has_attribute("data-once")
}

action lift(spot: Vector) {
  restart if running

  @lifted_at = spot
  await sleep(double_time)
  @lifted_at = none
}

fn drop_if_ignoring(event: Event) {
  if not @is_ignoring { return }
  event.prevent_default()
  event.stop_propagation()
}
