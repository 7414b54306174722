// The route, and where it meets or misses each passenger's world.
import browser
import ../rules/calendar { Week, month_text }
import ../rules/stop { Stop }
import ../rules/vector { Vector }
import ../story/cast { Place }
import ./pen { Pen, cream, disc, faded, fill, label, night, stroke, trace_circle, trace_line }
import ./planet { draw_planet, planet_radius }
import ./scene { Scene }

// Draws the route between two times. It takes a passenger's color for their waking years.
pub fn draw_route(pen: Pen, scene: Scene, from: F64, to: F64) {
  trace_route(pen, scene, from, to)
  stroke(pen, faded(cream, 0.5), 1.25)
  for index, stop in scene.stops {
    wakes = F64(stop.passenger.wakes())
    trace_route(pen, scene, max(from, wakes), min(to, F64(stop.passenger.sleeps())))
    stroke(pen, scene.tickets[index].place.color, 3.0)
  }
}

fn trace_route(pen: Pen, scene: Scene, from: F64, to: F64) {
  route = scene.trip.route
  end = min(to, F64(route.last_week()))
  var points = List<Vector>()
  if from < end {
    points.push(scene.pixel_of(route.ship_at(from).position))
    for week in from.ceil().to_int_clamped()..end.ceil().to_int_clamped() {
      points.push(scene.ship_pixel(week))
    }

    points.push(scene.pixel_of(route.ship_at(end).position))
  }

  trace_line(pen, points)
}

// The stretch of its orbit that a world covers while its passenger is awake.
pub fn draw_waking_arc(pen: Pen, scene: Scene, stop: Stop, place: Place) {
  orbit = stop.passenger.world.orbit
  sun = scene.pixel_of(Vector {})
  from = orbit.angle_at(F64(stop.passenger.wakes()))
  to = orbit.angle_at(F64(stop.passenger.sleeps()))
  pen.begin_path()
  pen.arc(sun.x, sun.y, orbit.radius * scene.camera.scale, -to, -from)
  stroke(pen, faded(place.color, 0.13), 0.4 * scene.camera.scale)
}

// Where the world will be when its passenger comes nearest. If they never wake, it's the middle of
// their waking years.
fn meeting_pixel(scene: Scene, stop: Stop) -> Vector {
  week = stop.nearest?.week else (stop.passenger.wakes() + stop.passenger.sleeps()) / 2
  scene.pixel_of(stop.passenger.world.orbit.position_at(F64(week)))
}

// The ring is solid if the route gets inside it in time, and dashed if not.
pub fn draw_ring(pen: Pen, scene: Scene, stop: Stop, place: Place) {
  trace_circle(pen, meeting_pixel(scene, stop), stop.passenger.world.ring * scene.camera.scale)
  fill(pen, faded(place.color, if stop.is_served() { 0.2 } else { 0.05 }))
  stroke(pen, place.color, 1.5, dashes: if stop.is_served() { [] } else { [3.0, 5.0][..] })
}

// The world in its ring, and a bead on the route where the ship is at the same moment.
pub fn draw_meeting(pen: Pen, scene: Scene, stop: Stop, place: Place) {
  world = stop.passenger.world
  center = meeting_pixel(scene, stop)
  ring = world.ring * scene.camera.scale
  light = (scene.pixel_of(Vector {}) - center).angle()
  draw_planet(pen, place, center, planet_radius(world, scene.camera), light)
  if stop.nearest is some(nearest) {
    draw_bead(pen, scene.ship_pixel(nearest.week), center, ring, place)
  }

  title = if stop.is_served() { "✓ {place.title}" } else { "{place.title}" }
  label(pen, title, center + Vector { y: ring + 11.0 }, place.color)
}

fn draw_bead(pen: Pen, ship: Vector, world: Vector, ring: F64, place: Place) {
  distance = ship.distance_to(world)
  if distance > ring {
    trace_line(pen, [ship, world.toward(ship, ring / distance)])
    stroke(pen, faded(place.color, 0.7), 1.25, dashes: [1.0, 5.0])
  }

  disc(pen, ship, 5.5, night)
  stroke(pen, place.color, 2.5)
}

pub fn draw_handle(pen: Pen, scene: Scene, week: Week) {
  center = scene.pixel_of(scene.trip.route.ship_at(F64(week)).position)
  disc(pen, center, 12.0, faded(cream, 0.25))
  disc(pen, center, 4.0, cream)
  label(pen, month_text(week), center - Vector { y: 24.0 }, cream)
}
