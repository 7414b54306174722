// Whether a finger on a slider means to turn it, or to scroll the page.
import ../rules/vector { Vector }

// In pixels. By this distance, the browser has made up its own mind about scrolling.
const tap_reach = 16.0

// The browser sets a slider as soon as a finger lands on it, before anyone knows whether the finger
// is there to scroll. That setting is held back, and used if it turns out to be a tap.
pub type Swipe = no_finger | landed(at: Vector, held: Int?) | turning | ignored

// A mouse can't scroll by dragging, so it needs no judging.
pub fn Swipe.press(edit self, is_finger: Bool, at: Vector) {
  self = if is_finger { :landed(at, none) } else { :no_finger }
}

// A touch comes just after its press. There's no press for a finger that joins a scroll, or for an
// ignored half of a double tap. A touch that stops a gliding page isn't cancelable.
pub fn Swipe.touch(edit self, is_cancelable: Bool) {
  if self is :no_finger or not is_cancelable { self = :ignored }
}

pub fn Swipe.move(edit self, to: Vector) {
  :landed(at, _) = self else return
  way = to - at
  if way.length() < tap_reach { return }
  self = if way.x.abs() > way.y.abs() { :turning } else { :ignored }
}

// The browser has set the slider. Returns whether that setting counts at once.
pub fn Swipe.slide(edit self, setting: Int) -> Bool {
  if self is :landed(at, _) { self = :landed(at, setting) }
  self is :no_finger | :turning
}

// Returns the setting that was held back, if it was a tap.
pub fn Swipe.lift(edit self) -> Int? {
  :landed(_, held) = replace(edit self, :no_finger) else return none
  held
}

// The browser has taken the finger over, to scroll.
pub fn Swipe.cancel(edit self) {
  if self is not :no_finger { self = :ignored }
}

pub fn Swipe.end(edit self) { self = :no_finger }
