// A world's portrait, at any size.
import browser
import math { pi, tau }
import ../rules/system { World }
import ../rules/vector { Vector, polar }
import ../story/cast { Place }
import ./camera { Camera }
import ./pen { Pen, cream, disc, faded, fill, night, stroke, trace_circle }

const tilt = -0.35

// Worlds are drawn far larger than life, or they couldn't be seen.
pub fn planet_radius(world: World, camera: Camera) -> F64 { world.ring * 0.3 * camera.scale }

// `light` is the angle on the canvas that the sunlight comes from.
pub fn draw_planet(pen: Pen, place: Place, center: Vector, radius: F64, light: F64) {
  // The drawing steps below are for a world whose radius is 1.
  pen.save()
  pen.translate(center.x, center.y)
  pen.scale(radius, radius)
  if place.terrain == :ringed { draw_rings(pen, place, pi, tau) }

  pen.save()
  disc(pen, Vector {}, 1.0, place.color)
  pen.clip()
  draw_surface(pen, place)
  draw_night_side(pen, light)
  pen.restore()

  if place.terrain == :ringed { draw_rings(pen, place, 0.0, pi) }
  pen.restore()
}

fn draw_surface(pen: Pen, place: Place) {
  match place.terrain {
    :ringed | :banded => {
      for (y, width) in [(-0.62, 0.12), (-0.25, 0.22), (0.12, 0.08), (0.5, 0.26)] {
        pen.begin_path()
        pen.ellipse(0, y - 0.5, 1.8, 0.55, tilt, 0, pi)
        stroke(pen, faded(place.shade, 0.5), width)
      }
    }
    :volcanic => {
      for i in 0..7 {
        spot = polar(0.3 + F64(i % 3) * 0.27, F64(i) * 2.4)
        disc(pen, spot, 0.12 + F64(i % 4) * 0.04, faded(place.shade, 0.55))
      }
    }
    :forested => {
      pen.begin_path()
      for (x, y, size) in [
        (-0.5, -0.35, 0.42), (-0.15, -0.55, 0.3), (0.45, 0.3, 0.4), (0.2, 0.65, 0.3),
        (-0.6, 0.5, 0.16),
      ] {
        pen.move_to(x, y)
        pen.arc(x, y, size, 0, tau)
      }

      fill(pen, faded(place.shade, 0.65))
    }
    :icy => {
      disc(pen, Vector { x: 0.2, y: 0.1 }, 0.4, faded(place.shade, 0.4))
      disc(pen, Vector { x: -0.45, y: -1.35 }, 0.9, faded(cream, 0.9))
      disc(pen, Vector { x: 0.45, y: 1.45 }, 0.85, faded(cream, 0.9))
    }
  }
}

// The shadow is a thick circle around the part that's lit.
fn draw_night_side(pen: Pen, light: F64) {
  for (shift, opacity) in [(0.45, 0.3), (0.75, 0.25)] {
    trace_circle(pen, polar(shift, light), 1.65)
    stroke(pen, faded(night, opacity), 1.1)
  }
}

// The far half goes behind the world, and the near half in front of it.
fn draw_rings(pen: Pen, place: Place, from: F64, to: F64) {
  pen.line_cap = :butt
  for (radius, width, color) in [
    (1.45, 0.14, faded(cream, 0.9)),
    (1.8, 0.16, faded(place.color, 0.8)),
  ] {
    pen.begin_path()
    pen.ellipse(0, 0, radius, radius * 0.32, tilt, from, to)
    stroke(pen, color, width)
  }
}
