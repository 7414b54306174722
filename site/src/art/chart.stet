// The main picture: the system as it is on one date.
import browser
import ../rules/system { World }
import ../rules/trip { Trip }
import ../rules/vector { Vector }
import ../story/cast { Place, Ticket }
import ./camera { Camera }
import ./pen { Pen, cream, faded, label, stroke, trace_circle }
import ./planet { draw_planet }
import ./sky { draw_sky, draw_sun }

// `time` is the date that's shown, in weeks.
pub data Scene { trip: read Trip, tickets: [Ticket], camera: Camera, time: F64 }

pub fn draw_chart(pen: Pen, scene: Scene) {
  draw_sky(pen, scene.camera)
  draw_orbits(pen, scene)
  draw_sun(pen, scene.camera)
  for index, world in scene.trip.voyage.system.worlds {
    draw_world(pen, scene, world, scene.tickets[index].place)
  }
}

fn draw_orbits(pen: Pen, scene: Scene) {
  system = scene.trip.voyage.system
  for orbit in system.worlds.map(world => world.orbit) + [system.dock] {
    trace_circle(pen, scene.camera.pixel_of(Vector {}), orbit.radius * scene.camera.scale)
    stroke(pen, faded(cream, 0.1), 1.0)
  }
}

fn draw_world(pen: Pen, scene: Scene, world: World, place: Place) {
  camera = scene.camera
  center = camera.pixel_of(world.orbit.position_at(scene.time))
  radius = world.ring * 0.28 * camera.scale
  draw_planet(pen, place, center, radius, (camera.pixel_of(Vector {}) - center).angle())
  label(pen, place.title, center + Vector { y: radius + 13.0 }, place.color)
}
