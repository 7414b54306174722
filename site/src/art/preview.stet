// The route, and where it meets or misses each passenger's world.
import browser
import ../rules/calendar { Week }
import ../rules/stop { Stop }
import ../rules/vector { Vector }
import ../story/cast { Place }
import ./pen {
  Pen, cream, disc, faded, fill, glow, label, night, stroke, trace_circle, trace_line, with_opacity,
}
import ./planet { draw_planet, planet_radius }
import ./scene { Scene }

pub const handle_radius = 12.0

// Draws the route between two times. It takes a passenger's color for their waking years.
pub fn draw_route(pen: Pen, scene: Scene, from: F64, to: F64) {
  trace_route(pen, scene, from, to)
  stroke(pen, faded(cream, 0.45), 1.25)
  for_each_stop(pen, scene, (stop, place) => {
    wakes = F64(stop.passenger.wakes())
    trace_route(pen, scene, max(from, wakes), min(to, F64(stop.passenger.sleeps())))
    stroke(pen, place.color, 3.0)
  })
}

// Earlier stops are drawn over later ones.
pub fn for_each_stop(pen: Pen, scene: Scene, draw: fn(Stop, Place)) {
  for index, stop in reverse scene.stops {
    with_opacity(pen, scene.emphasis_of(index), () => draw(stop, scene.tickets[index].place))
  }
}

fn trace_route(pen: Pen, scene: Scene, from: F64, to: F64) {
  route = scene.trip.route
  end = min(to, F64(route.last_week()))
  var points = List<Vector>()
  if from < end {
    points.push(scene.pixel_of(route.ship_at(from).position))
    for week in from.ceil().to_int_clamped()..end.ceil().to_int_clamped() {
      points.push(scene.ship_pixel(week))
    }

    points.push(scene.pixel_of(route.ship_at(end).position))
  }

  trace_line(pen, points)
}

// The stretch of its orbit that a world covers while its passenger is awake.
pub fn draw_waking_arc(pen: Pen, scene: Scene, stop: Stop, place: Place) {
  orbit = stop.passenger.world.orbit
  sun = scene.pixel_of(Vector {})
  from = orbit.angle_at(F64(stop.passenger.wakes()))
  to = orbit.angle_at(F64(stop.passenger.sleeps()))
  pen.begin_path()
  pen.arc(sun.x, sun.y, orbit.radius * scene.camera.scale, -to, -from)
  stroke(pen, faded(place.color, 0.13), 0.4 * scene.camera.scale)
}

// Where the world will be when its passenger comes nearest. If they never wake, it's the middle of
// their waking years.
pub fn meeting_pixel(scene: Scene, stop: Stop) -> Vector {
  week = stop.nearest?.week else (stop.passenger.wakes() + stop.passenger.sleeps()) / 2
  scene.pixel_of(stop.passenger.world.orbit.position_at(F64(week)))
}

// The ring is solid if the route gets inside it in time, and dashed if not.
pub fn draw_ring(pen: Pen, scene: Scene, stop: Stop, place: Place) {
  trace_circle(pen, meeting_pixel(scene, stop), stop.passenger.world.ring * scene.camera.scale)
  fill(pen, faded(place.color, if stop.is_served() { 0.2 } else { 0.05 }))
  stroke(pen, place.color, 1.5, dashes: if stop.is_served() { [] } else { [3.0, 5.0][..] })
}

pub fn draw_meeting(pen: Pen, scene: Scene, stop: Stop, place: Place) {
  world = stop.passenger.world
  center = meeting_pixel(scene, stop)
  light = (scene.pixel_of(Vector {}) - center).angle()
  draw_planet(pen, place, center, planet_radius(world, scene.camera), light)
}

pub fn name_text(place: Place, is_ticked: Bool) -> Text {
  "{if is_ticked { "✓ " } else { "" }}{place.title}"
}

// A moving world's name goes under its ring, and is nudged inward if the canvas's edge would cut
// it.
pub fn draw_name(
  pen: Pen,
  scene: Scene,
  stop: Stop,
  place: Place,
  center: Vector,
  is_ticked: Bool,
) {
  var spot = center + Vector { y: stop.passenger.world.ring * scene.camera.scale + 11.0 }
  width = scene.camera.size.x
  if 0.0 < spot.x < width { spot.x = max(36.0, min(spot.x, width - 36.0)) }
  label(pen, name_text(place, is_ticked), spot, place.color)
}

// A bead marks where the ship is at the meeting, and a dotted line the gap to the ring.
pub fn draw_bead(pen: Pen, scene: Scene, stop: Stop, place: Place) {
  is_next = scene.next_miss is some(next) and scene.tickets[next].place == place
  nearest = stop.nearest else return
  bead = scene.ship_pixel(nearest.week)
  if not stop.is_served() {
    edge = meeting_pixel(scene, stop).toward(bead, stop.passenger.world.ring / nearest.distance)
    trace_line(pen, [bead, edge])
    stroke(pen, place.color, 2.0, dashes: [0.1, 6.0])
  }

  if is_next {
    glow(pen, bead, 34.0, place.color, 0.6)
    trace_circle(pen, bead, 13.0)
    stroke(pen, cream, 2.0)
  }

  disc(pen, bead, if is_next { 7.0 } else { 5.5 }, place.color)
  stroke(pen, night, 2.0)
}

pub fn draw_handle(pen: Pen, scene: Scene, week: Week) {
  center = scene.pixel_of(scene.trip.route.ship_at(F64(week)).position)
  disc(pen, center, handle_radius, faded(cream, 0.25))
  disc(pen, center, 4.0, cream)
}
