// The piano, which is thrown one way to nudge the ship the other.
import browser
import ../rules/calendar { weeks_per_year }
import ../rules/plan { Correction, push }
import ../rules/route { Ship, coast }
import ../rules/trip { Trip }
import ../rules/vector { Vector }
import ./pen { Pen, cream, fill, night, stroke }
import ./scene { Scene }

// It's lighter than the ship, so it leaves this many times as fast.
const recoil = 3.0

// A mark on the route where the piano is to be thrown.
pub fn draw_planned_piano(pen: Pen, scene: Scene, correction: Correction) {
  ship = scene.trip.route.ships.get(correction.week) else return
  draw_piano(pen, scene.pixel_of(ship.position), 0.9, 0.0)
}

pub fn draw_thrown_piano(pen: Pen, scene: Scene, correction: Correction) {
  position = thrown_position(scene.trip, scene.time) else return
  tumble = (scene.time - F64(correction.week)) * 0.05
  draw_piano(pen, scene.pixel_of(position), max(0.7, scene.camera.scale / 60.0), tumble)
}

// It follows an orbit of its own. This is none before it's thrown, and if the sun has got it.
fn thrown_position(trip: Trip, time: F64) -> Vector? {
  correction = try trip.piano_throw()
  if time < F64(correction.week) { return none }
  ship = trip.route.ships[correction.week]
  throw = push(ship.velocity, correction.heading, correction.speed) * -recoil
  var piano = Ship { position: ship.position, velocity: ship.velocity + throw }
  for week in correction.week..time.floor().to_int_clamped() {
    if piano.is_in_sun() { return none }
    piano = coast(trip.voyage.system, piano, week)
  }

  piano.position + piano.velocity * ((time - time.floor()) / F64(weeks_per_year))
}

fn draw_piano(pen: Pen, center: Vector, size: F64, angle: F64) {
  pen.save()
  pen.translate(center.x, center.y)
  pen.rotate(angle)
  pen.scale(size, size)
  pen.begin_path()
  pen.move_to(-7, 7)
  pen.line_to(-7, -5)
  pen.bezier_curve_to(-7, -11, 1, -11, 1, -5)
  pen.bezier_curve_to(1, -1, 7, -3, 7, 2)
  pen.line_to(7, 7)
  pen.close_path()
  fill(pen, night)
  stroke(pen, cream, 1.2)
  pen.fill_style = cream
  for key in 0..5 { pen.fill_rect(-6.0 + 2.5 * F64(key), 3, 1.9, 4) }
  pen.restore()
}
