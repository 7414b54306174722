// The main picture, put together from back to front.
import browser
import ../rules/plan { fastest_launch, largest_correction }
import ../rules/vector { Vector }
import ./action { draw_landing, draw_world }
import ./craft { draw_dock, draw_push, draw_ship }
import ./labels { draw_label, labels_of }
import ./pen { Pen, cream, disc, faded, stroke, trace_circle, with_opacity }
import ./piano { draw_planned_piano, draw_thrown_piano }
import ./preview {
  draw_bead, draw_handle, draw_meeting, draw_ring, draw_route, draw_waking_arc, for_each_stop,
}
import ./scene { Scene }
import ./sky { draw_sky, draw_sun }

pub fn draw_chart(pen: Pen, scene: Scene) {
  planning = 1.0 - scene.liveliness
  draw_sky(pen, scene.camera)
  draw_orbits(pen, scene)
  draw_sun(pen, scene.camera)
  draw_dock(pen, scene)
  with_opacity(pen, planning, () => draw_targets(pen, scene))

  // While aiming, the route ahead is what matters. In motion, it's the trail behind.
  (launch, end) = (F64(scene.trip.plan.launch.week), F64(scene.trip.route.last_week()))
  with_opacity(pen, 1.0 - 0.7 * planning, () => draw_route(pen, scene, launch, scene.time))
  with_opacity(pen, 0.2 + 0.8 * planning, () => draw_route(pen, scene, scene.time, end))

  with_opacity(pen, planning, () => draw_plan(pen, scene))
  with_opacity(pen, scene.liveliness, () => draw_action(pen, scene))
  draw_ship(pen, scene)
  if scene.held is some(week) { draw_handle(pen, scene, week) }
  if planning > 0.0 or scene.held is not none { draw_labels(pen, scene, planning) }
}

// They go over everything else, and aren't faint for the later stops, so that all can be read.
fn draw_labels(pen: Pen, scene: Scene, planning: F64) {
  (worlds, handle) = labels_of(scene)
  with_opacity(pen, planning, () => for world in worlds { draw_label(pen, world) })
  if handle is some(date) { draw_label(pen, date) }
}

// A small chart of a trip that's over.
pub fn draw_souvenir(pen: Pen, scene: Scene) {
  draw_sky(pen, scene.camera)
  draw_orbits(pen, scene)
  draw_sun(pen, scene.camera)
  for_each_stop(pen, scene, (stop, place) => draw_ring(pen, scene, stop, place))
  draw_route(pen, scene, F64(scene.trip.plan.launch.week), scene.time)
  for_each_stop(pen, scene, (stop, place) => draw_meeting(pen, scene, stop, place))
}

fn draw_orbits(pen: Pen, scene: Scene) {
  system = scene.trip.voyage.system
  for orbit in system.worlds.map(world => world.orbit) + [system.dock] {
    trace_circle(pen, scene.pixel_of(Vector {}), orbit.radius * scene.camera.scale)
    stroke(pen, faded(cream, 0.1), 1.0)
  }
}

// Each world is shown where it will be met, and a dot marks where it is today.
fn draw_targets(pen: Pen, scene: Scene) {
  for_each_stop(pen, scene, (stop, place) => {
    today = stop.passenger.world.orbit.position_at(scene.time)
    draw_waking_arc(pen, scene, stop, place)
    draw_ring(pen, scene, stop, place)
    disc(pen, scene.pixel_of(today), 3.0, faded(place.color, 0.6))
  })
}

fn draw_plan(pen: Pen, scene: Scene) {
  for_each_stop(pen, scene, (stop, place) => draw_meeting(pen, scene, stop, place))
  for_each_stop(pen, scene, (stop, place) => draw_bead(pen, scene, stop, place))

  launch = scene.trip.plan.launch
  if not scene.trip.is_launched {
    draw_push(pen, scene, launch.week, launch.heading, F64(launch.speed) / F64(fastest_launch))
  }

  if scene.trip.plan.correction is some(nudge) {
    if nudge.speed > 0 {
      draw_push(pen, scene, nudge.week, nudge.heading, F64(nudge.speed) / F64(largest_correction))
    }

    draw_planned_piano(pen, scene, nudge)
  }
}

fn draw_action(pen: Pen, scene: Scene) {
  for index, stop in scene.stops {
    draw_world(pen, scene, stop, scene.tickets[index].place)
    draw_landing(pen, scene, stop, scene.tickets[index].place)
  }

  if scene.trip.plan.correction is some(nudge) { draw_thrown_piano(pen, scene, nudge) }
}
