// Turns places in the system into pixels on the canvas, and back.
import ../rules/vector { Vector }
import ./frame { Frame }

// `size` is the canvas's, and `center` is the place in its middle. `scale` is in pixels to the AU.
pub data Camera { size: Vector, center: Vector, scale: F64 }

// Shows all of the frame, as large as it fits.
pub fn overview(frame: Frame, size: Vector) -> Camera {
  scale = min(max(1.0, size.x) / frame.size().x, max(1.0, size.y) / frame.size().y)
  Camera { size, center: frame.center(), scale }
}

// Moves `share` of the way to a close-up of `place`, which leans a little toward the sun.
pub fn Camera.closing_on(self, place: Vector, share: F64) -> Camera {
  aim = place * (1.0 - 2.0 / max(place.length(), 10.0))
  Camera { ..self, center: @center.toward(aim, share), scale: @scale * (1.0 + share * 0.5) }
}

pub fn Camera.pixel_of(self, place: Vector) -> Vector {
  offset = (place - @center) * @scale
  Vector { x: @size.x / 2.0 + offset.x, y: @size.y / 2.0 - offset.y }
}

pub fn Camera.place_at(self, pixel: Vector) -> Vector {
  @center + Vector { x: pixel.x - @size.x / 2.0, y: @size.y / 2.0 - pixel.y } / @scale
}

test "the frame is in the middle, up is up, and it fits the tighter side" {
  frame = Frame { low: Vector { x: -15.0, y: -5.0 }, high: Vector { x: 5.0, y: 5.0 } }
  camera = overview(frame, Vector { x: 800.0, y: 200.0 })
  expect camera.pixel_of(Vector {}) == Vector { x: 500.0, y: 100.0 }
  expect camera.pixel_of(frame.high) == Vector { x: 600.0, y: 0.0 }
  expect camera.place_at(Vector { x: 480.0, y: 140.0 }) == Vector { x: -1.0, y: -2.0 }
}

test "a close-up keeps even a runaway ship in view" {
  place = Vector { y: each(0.0, 5.0, 90.0) }
  camera = Camera { size: Vector { x: 400.0, y: 400.0 }, center: Vector {}, scale: 30.0 }
  expect 0.0 < camera.closing_on(place, 1.0).pixel_of(place).y < 400.0
}
