// The worlds as they really are on the date that's shown, and the passengers going down to them.
import browser
import ../rules/stop { Stop }
import ../rules/vector { Vector }
import ../story/cast { Place }
import ./pen { Pen, cream, disc, faded, fill, glow, stroke, trace_circle }
import ./planet { draw_planet, planet_radius }
import ./preview { draw_name }
import ./scene { Scene }

const landing_weeks = 20.0
const ripple_weeks = 36.0

// The ring is lit while the world's passenger is awake and aboard.
pub fn draw_world(pen: Pen, scene: Scene, stop: Stop, place: Place) {
  world = stop.passenger.world
  center = scene.pixel_of(world.orbit.position_at(scene.time))
  ring = world.ring * scene.camera.scale
  is_wanted = stop.is_waiting_at(scene.time)
  glow(pen, center, world.reach() * scene.camera.scale, place.color, 0.3)
  trace_circle(pen, center, ring)
  if is_wanted { fill(pen, faded(place.color, 0.14)) }
  stroke(pen, faded(place.color, if is_wanted { 1.0 } else { 0.25 }), 1.5)

  light = (scene.pixel_of(Vector {}) - center).angle()
  draw_planet(pen, place, center, planet_radius(world, scene.camera), light)
  has_landed = stop.leaves is some(week) and F64(week) <= scene.time
  draw_name(pen, scene, stop, place, center, has_landed)
}

// A pod drops from the ship to the world, and a ripple spreads from where it lands.
pub fn draw_landing(pen: Pen, scene: Scene, stop: Stop, place: Place) {
  elapsed = scene.time - F64(stop.leaves else return)
  world = stop.passenger.world
  center = scene.pixel_of(world.orbit.position_at(scene.time))
  if 0.0 <= elapsed < landing_weeks {
    ship = scene.pixel_of(scene.trip.route.ship_at(scene.time).position)
    pod = ship.toward(center, elapsed / landing_weeks)
    glow(pen, pod, 18.0, place.color, 0.9)
    disc(pen, pod, 3.5, cream)
  }

  spread = (elapsed - landing_weeks) / ripple_weeks
  if 0.0 <= spread < 1.0 {
    trace_circle(pen, center, (0.3 + 2.0 * spread.sqrt()) * world.ring * scene.camera.scale)
    stroke(pen, faded(place.color, 1.0 - spread), 3.0)
  }
}
