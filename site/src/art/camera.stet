// Turns places in the system into pixels on the canvas, and back.
import ../rules/charting { chart_radius }
import ../rules/vector { Vector }

// `size` is the canvas's, and `center` is the place in its middle. `scale` is in pixels to the AU.
pub data Camera { size: Vector, center: Vector = Vector {}, scale: F64 }

// Shows the whole system.
pub fn overview(width: F64, height: F64) -> Camera {
  Camera {
    size: Vector { x: width, y: height },
    scale: max(1.0, min(width, height)) / 2.0 / chart_radius,
  }
}

// Moves `share` of the way to a close-up of `place`, which leans a little toward the sun.
pub fn Camera.closing_on(self, place: Vector, share: F64) -> Camera {
  aim = place * (1.0 - 2.0 / max(place.length(), 10.0))
  Camera { ..self, center: @center.toward(aim, share), scale: @scale * (1.0 + share * 0.9) }
}

pub fn Camera.pixel_of(self, place: Vector) -> Vector {
  offset = (place - @center) * @scale
  Vector { x: @size.x / 2.0 + offset.x, y: @size.y / 2.0 - offset.y }
}

pub fn Camera.place_at(self, pixel: Vector) -> Vector {
  @center + Vector { x: pixel.x - @size.x / 2.0, y: @size.y / 2.0 - pixel.y } / @scale
}

test "the sun is in the middle, up is up, and the chart fits the shorter side" {
  camera = overview(800.0, 448.0)
  expect camera.pixel_of(Vector {}) == Vector { x: 400.0, y: 224.0 }
  expect camera.pixel_of(Vector { x: 1.0, y: 11.2 }).distance_to(Vector { x: 420.0 }) < 1e-9
  expect camera.place_at(Vector { x: 380.0, y: 264.0 }).distance_to(Vector { x: -1.0, y: -2.0 })
    < 1e-9
}

test "a close-up keeps even a runaway ship in view" {
  place = Vector { y: each(0.0, 5.0, 90.0) }
  expect 0.0 < overview(400.0, 400.0).closing_on(place, 1.0).pixel_of(place).y < 400.0
}
