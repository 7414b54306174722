// The main picture, put together from back to front.
import browser
import ../rules/plan { fastest_launch }
import ../rules/vector { Vector }
import ./craft { draw_dock, draw_push, draw_ship }
import ./pen { Pen, cream, disc, faded, stroke, trace_circle }
import ./preview { draw_handle, draw_meeting, draw_ring, draw_route, draw_waking_arc }
import ./scene { Scene }
import ./sky { draw_sky, draw_sun }

pub fn draw_chart(pen: Pen, scene: Scene) {
  draw_sky(pen, scene.camera)
  draw_orbits(pen, scene)
  draw_sun(pen, scene.camera)
  draw_dock(pen, scene)
  draw_plan(pen, scene)
  draw_ship(pen, scene)
  if scene.held is some(week) { draw_handle(pen, scene, week) }
}

fn draw_orbits(pen: Pen, scene: Scene) {
  system = scene.trip.voyage.system
  for orbit in system.worlds.map(world => world.orbit) + [system.dock] {
    trace_circle(pen, scene.pixel_of(Vector {}), orbit.radius * scene.camera.scale)
    stroke(pen, faded(cream, 0.1), 1.0)
  }
}

// The whole route, with each world where it will be met. A dot shows where it is today.
fn draw_plan(pen: Pen, scene: Scene) {
  for index, stop in scene.stops {
    place = scene.tickets[index].place
    draw_waking_arc(pen, scene, stop, place)
    draw_ring(pen, scene, stop, place)
    disc(
      pen,
      scene.pixel_of(stop.passenger.world.orbit.position_at(scene.time)),
      3.0,
      faded(place.color, 0.6),
    )
  }

  launch = scene.trip.plan.launch
  route = scene.trip.route
  draw_route(pen, scene, F64(launch.week), F64(route.last_week()))
  for index, stop in scene.stops { draw_meeting(pen, scene, stop, scene.tickets[index].place) }
  draw_push(
    pen,
    scene,
    route.ships[launch.week],
    launch.heading,
    F64(launch.speed) / F64(fastest_launch),
  )
}
