import browser
import ../rules/vector { Vector }

// Where in the window a pointer's event happened, in pixels.
pub fn spot_of(event: Event?) -> Vector {
  pointer = event?.as<MouseEvent>() else panic("only a pointer's event has a spot")
  Vector { x: pointer.client_x, y: pointer.client_y }
}
