// Dragging the route with a mouse or a finger.
import ./art/camera { Camera }
import ./game
import ./rules/calendar { Week }
import ./rules/tug { Tug, can_move }
import ./rules/vector { Vector }

// How near the pointer has to be, in pixels.
const mouse_reach = 16.0
const finger_reach = 28.0

// `offset` goes from the pointer to the held point, so that picking it up doesn't move it.
data Grip { tug: Tug, pointer_id: Int, offset: Vector }

var grip: Grip? = none
var hovered: Week? = none

pub live is_dragging = @grip is not none

// The week of the route that's held, or that would be picked up by a press.
pub live week = if @grip is some(grip) { some(grip.tug.week) } else { @hovered }

// A key can launch the ship in the middle of a drag.
task let_go_at_each_phase {
  restart on game.phase

  let_go()
}

fn place_of(event: PointerEvent, camera: Camera) -> Vector {
  camera.place_at(Vector { x: event.x, y: event.y })
}

// A bead is chosen ahead of the plain route that passes near it.
fn tug_under(event: PointerEvent, camera: Camera) -> Tug? {
  if game.phase is :flying | :over { return none }
  trip = game.trip
  place = place_of(event, camera)
  reach = (if event.touch { finger_reach } else { mouse_reach }) / camera.scale
  beads = game.stops.filter_map(stop => stop.nearest?.week)
  whole_route = List.filled_by(trip.route.last_week() + 1, week => Week(week))
  for weeks in [beads, whole_route] {
    nearest = weeks
      .filter(
        week => can_move(trip, week) and trip.route.ships[week].position.distance_to(place) <= reach
      )
      .min_by(week => trip.route.ships[week].position.distance_to(place))
    if nearest is some(week) { return Tug.of(trip, week) }
  }

  none
}

pub fn press(event: PointerEvent, camera: Camera) {
  if event.button != 0 or @is_dragging { return }
  tug = tug_under(event, camera) else return
  offset = game.trip.route.ships[tug.week].position - place_of(event, camera)
  @grip = Grip { tug, pointer_id: event.id, offset }
}

pub fn move(event: PointerEvent, camera: Camera) {
  if @grip is some(grip) {
    if event.id == grip.pointer_id {
      game.follow(grip.tug.toward(place_of(event, camera) + grip.offset, game.trip.plan))
    }
  } else {
    @hovered = tug_under(event, camera)?.week
  }
}

pub fn lift(event: PointerEvent) {
  if @grip?.pointer_id == event.id { let_go() }
}

// Puts the route back as it was before the drag.
pub fn cancel() {
  if @grip is some(grip) { game.follow(grip.tug.start) }
  let_go()
}

pub fn leave() { @hovered = none }

fn let_go() {
  @grip = none
  @hovered = none
}
