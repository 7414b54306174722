// The pictures on the fronts of the postcards.
import browser
import math { pi, tau }
import ../rules/vector { Vector, polar }
import ../story/cast { Person, Place, Terrain }
import ../story/postcard { Postcard }
import ./pen { Pen, cream, disc, faded, fill, glow, night, stroke, trace_circle, trace_line }
import ./planet { draw_planet }
import ./sky { draw_stars }

pub const picture_size = Vector { x: 320.0, y: 160.0 }

pub fn draw_picture(pen: Pen, card: Postcard) {
  match card.picture {
    :landscape(place) => draw_landscape(pen, place, card.ticket.person)
    :porthole(place) => draw_porthole(pen, place, 36.0)
    :speck(place) => draw_porthole(pen, place, 3.5)
  }
}

fn draw_landscape(pen: Pen, place: Place, person: Person) {
  sky = pen.create_linear_gradient(0, 0, 0, picture_size.y)
  sky.add_color_stop(0, night)
  sky.add_color_stop(0.4, place.shade)
  sky.add_color_stop(0.8, place.color)
  pen.fill_style = sky
  pen.fill_rect(0, 0, picture_size.x, picture_size.y)
  draw_stars(
    pen,
    Vector { x: picture_size.x, y: 70.0 },
    Vector { x: F64(Int(place)) * 40.0 },
    count: 45,
  )
  if place.terrain == :ringed { draw_rings_overhead(pen) }

  sun = Vector { x: 205.0, y: 98.0 }
  glow(pen, sun, 80.0, cream, 0.7)
  disc(pen, sun, 11.0, cream)
  draw_departing_ship(pen)
  for layer in 0..3 { draw_ridge(pen, place, layer) }
  disc(pen, Vector { x: 262.0, y: 250.0 }, 112.0, night)
  feet = Vector { x: 262.0, y: 139.0 }
  if person == :biscuit { draw_dog(pen, feet) } else { draw_traveler(pen, feet) }
}

fn draw_rings_overhead(pen: Pen) {
  for (radius, width, opacity) in [(250.0, 10.0, 0.55), (268.0, 14.0, 0.35), (284.0, 3.0, 0.6)] {
    trace_circle(pen, Vector { x: 400.0, y: 265.0 }, radius)
    stroke(pen, faded(cream, opacity), width)
  }
}

fn draw_departing_ship(pen: Pen) {
  ship = Vector { x: 292.0, y: 24.0 }
  pen.begin_path()
  pen.move_to(225, 90)
  pen.quadratic_curve_to(250, 45, ship.x, ship.y)
  stroke(pen, faded(cream, 0.6), 1.0, dashes: [1.0, 4.0])
  pen.begin_path()
  pen.ellipse(ship.x, ship.y, 6, 2.2, -0.45, 0, tau)
  fill(pen, cream)
}

// Layer 0 is the farthest, and each nearer one is darker.
fn draw_ridge(pen: Pen, place: Place, layer: Int) {
  shift = F64(Int(place) * 53 + layer * 131)
  var outline: List<Vector> = [Vector { y: picture_size.y }]
  for step in 0..=160 {
    x = F64(step) * 2.0
    outline.push(Vector {
      x,
      y: 122.0 + F64(layer) * 15.0 - ridge_height(place.terrain, x + shift),
    })
  }

  outline.push(picture_size)
  trace_line(pen, outline)
  fill(pen, faded(place.shade, 0.55 + 0.22 * F64(layer)))
  fill(pen, faded(night, 0.25 * F64(layer)))
}

fn ridge_height(terrain: Terrain, x: F64) -> F64 {
  swell = (x / 37.0).sin() * 5.0 + (x / 17.0).sin() * 2.0
  match terrain {
    :ringed => (x / 11.0).sin().abs() * 8.0 + swell * 0.6
    :banded => 6.0 + swell * 1.3
    :volcanic => min(zigzag(x / 150.0).powi(2) * 55.0, 38.0) + swell * 0.3
    :icy => zigzag(x / 64.0) * 20.0 + zigzag(x / 27.0) * 10.0 + swell
    :forested => zigzag(x / 12.0).powi(2) * (16.0 + 9.0 * (x / 9.3).sin()) + swell
  }
}

// Goes from 1 to 0 and back, as `x` goes up by 1.
fn zigzag(x: F64) -> F64 { (x.floor_mod(1.0) * 2.0 - 1.0).abs() }

// Someone with a suitcase, waving at the ship.
fn draw_traveler(pen: Pen, feet: Vector) {
  (hip, shoulder) = (feet - Vector { y: 9.0 }, feet - Vector { y: 17.0 })
  for limb in [
    [feet - Vector { x: 2.5 }, hip, feet + Vector { x: 2.5 }],
    [hip, shoulder, shoulder + polar(10.0, -pi / 3.5)],
  ] {
    trace_line(pen, limb)
    stroke(pen, night, 3.0)
  }

  disc(pen, shoulder - Vector { x: 0.5, y: 5.0 }, 3.3, night)
  pen.fill_rect(feet.x - 15.0, feet.y - 6.0, 9, 8)
}

fn draw_dog(pen: Pen, feet: Vector) {
  (rump, chest) = (feet + Vector { x: -6.0, y: -8.0 }, feet + Vector { x: 5.0, y: -8.0 })
  head = chest + Vector { x: 3.0, y: -6.0 }
  for (from, to, width) in [
    (rump, chest, 6.5),
    (chest, head, 5.5),
    (head, head + Vector { x: 5.5, y: -1.5 }, 3.2),
    (head, head + Vector { x: -2.5, y: -4.5 }, 2.2),
    (rump, rump + Vector { x: -6.0, y: -7.0 }, 2.0),
    (rump, rump + Vector { x: -2.0, y: 8.0 }, 2.6),
    (chest, chest + Vector { x: 1.0, y: 8.0 }, 2.6),
  ] {
    trace_line(pen, [from, to])
    stroke(pen, night, width)
  }
}

fn draw_porthole(pen: Pen, place: Place, radius: F64) {
  pen.fill_style = "#2c3150"
  pen.fill_rect(0, 0, picture_size.x, picture_size.y)
  center = Vector { x: 243.0, y: 80.0 }
  glow(pen, center, 260.0, place.shade, 0.9)
  pen.save()
  disc(pen, center, 60.0, night)
  pen.clip()
  draw_stars(pen, picture_size, Vector {})
  world = center + polar(52.0 - radius, F64(Int(place))) * 0.8
  glow(pen, world, radius * 2.0 + 8.0, place.color, 0.5)
  draw_planet(pen, place, world, radius, -2.4)
  pen.restore()
  trace_circle(pen, center, 64.0)
  stroke(pen, "#b08d57", 11.0)
  for rivet in 0..12 {
    disc(pen, center + polar(64.0, F64(rivet) * tau / 12.0), 1.8, "#6b5230")
  }
}
