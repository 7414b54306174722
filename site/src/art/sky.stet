// The stars and the sun.
import browser
import random
import ../rules/system { sun_radius }
import ../rules/vector { Vector }
import ./camera { Camera }
import ./pen { Pen, cream, disc, faded, glow, night }

// `place` is a share of the picture's width and height.
data Star { place: Vector, brightness: F64 }

const pixels_per_star = 2000.0
const stars = scatter_stars(260)

fn scatter_stars(count: Size) -> List<Star> {
  var rng = random.new(1610)
  List.filled_by(count, _ => Star {
    place: Vector { x: rng.float(), y: rng.float() },
    brightness: rng.float().powi(3),
  })
}

// Brighter stars slide farther with `drift`, which makes them seem nearer.
pub fn draw_stars(pen: Pen, size: Vector, drift: Vector, count: Size = stars.size) {
  for star in stars[..count] {
    shift = drift * (0.3 + star.brightness)
    x = (star.place.x * size.x + shift.x).floor_mod(size.x)
    y = (star.place.y * size.y + shift.y).floor_mod(size.y)
    disc(
      pen,
      Vector { x, y },
      0.5 + star.brightness * 0.8,
      faded(cream, 0.18 + star.brightness * 0.6),
    )
  }
}

pub fn draw_sky(pen: Pen, camera: Camera) {
  size = camera.size
  pen.fill_style = night
  pen.fill_rect(0, 0, size.x, size.y)
  glow(pen, Vector { x: size.x * 0.1, y: size.y * 0.15 }, size.x * 0.55, "#4a3a9c", 0.3)
  glow(pen, Vector { x: size.x * 0.95, y: size.y * 0.9 }, size.x * 0.5, "#17698a", 0.28)
  drift = Vector { x: -camera.center.x, y: camera.center.y } * 6.0
  draw_stars(
    pen,
    size,
    drift,
    count: (size.x * size.y / pixels_per_star).to_int_clamped(0, stars.size),
  )
}

pub fn draw_sun(pen: Pen, camera: Camera) {
  center = camera.pixel_of(Vector {})
  radius = sun_radius * camera.scale
  glow(pen, center, radius * 5.0, "#ff9d4d", 0.45)
  disc(pen, center, radius, faded("#ffb35c", 0.18))
  disc(pen, center, radius * 0.8, faded("#ffc878", 0.45))
  disc(pen, center, radius * 0.62, "#fff1c9")
}
