// The ship and its dock.
import browser
import math { tau }
import ../rules/calendar { Week }
import ../rules/plan { Heading, push }
import ../rules/vector { Vector, polar }
import ./pen { Pen, cream, disc, faded, fill, glow, night, stroke, trace_circle, trace_line }
import ./scene { Scene }

// The angle on the canvas, where y points down, of a direction in the system.
fn canvas_angle(direction: Vector) -> F64 { -direction.angle() }

// The ship hides the dock until it has left.
pub fn draw_dock(pen: Pen, scene: Scene) {
  if scene.time <= F64(scene.trip.plan.launch.week) { return }
  center = scene.pixel_of(scene.trip.voyage.system.dock.position_at(scene.time))
  disc(pen, center, 7.0, night)
  stroke(pen, cream, 1.5)
  disc(pen, center, 2.0, cream)
}

// The ship has five portholes, and a porthole is lit in its passenger's color while they're awake.
pub fn draw_ship(pen: Pen, scene: Scene) {
  ship = scene.trip.route.ship_at(scene.time)
  center = scene.pixel_of(ship.position)
  size = max(0.7, scene.camera.scale / 42.0)
  glow(pen, center, 26.0 * size, cream, 0.25)
  pen.save()
  pen.translate(center.x, center.y)
  pen.rotate(canvas_angle(ship.velocity))
  pen.scale(size, size)
  draw_hull(pen)
  for index, stop in scene.stops {
    is_lit = stop.is_waiting_at(scene.time)
    color = if is_lit { scene.tickets[index].place.color } else { "#141a3a" }
    porthole = Vector { x: 6.4 - 3.6 * F64(index) }
    if is_lit { glow(pen, porthole, 12.0, color, 0.9) }
    disc(pen, porthole, 1.35, color)
  }

  pen.restore()
}

fn draw_hull(pen: Pen) {
  trace_line(pen, [
    Vector { x: -4.0 },
    Vector { x: -14.0, y: -7.0 },
    Vector { x: -11.0 },
    Vector { x: -14.0, y: 7.0 },
  ])
  fill(pen, "#d9695a")
  pen.begin_path()
  pen.ellipse(0, 0, 13, 4.6, 0, 0, tau)
  fill(pen, cream)
}

// An arrow from the ship, along a push that it's given. Its length shows the share of the top
// speed.
pub fn draw_push(pen: Pen, scene: Scene, week: Week, heading: Heading, share: F64) {
  ship = scene.trip.route.ships.get(week) else return
  angle = canvas_angle(push(ship.velocity, heading, 100))
  start = scene.pixel_of(ship.position)
  tip = start + polar(14.0 + 1.6 * scene.camera.scale * share, angle)
  trace_line(pen, [start, tip])
  stroke(pen, cream, 2.0)
  trace_line(pen, [tip - polar(7.0, angle - 0.5), tip, tip - polar(7.0, angle + 0.5)])
  stroke(pen, cream, 2.0)
}
