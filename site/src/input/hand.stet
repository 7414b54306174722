// Dragging the route with a mouse or a finger.
import ../art/camera { Camera }
import ../current
import ../game
import ../rules/calendar { Week }
import ../rules/tug { Tug, can_move }
import ../rules/vector { Vector }

// How near the pointer has to be, in pixels.
const mouse_reach = 16.0
const finger_reach = 28.0

// `offset` goes from the pointer to the held point, so that picking it up doesn't move it.
data Grip { tug: Tug, pointer_id: Int, offset: Vector }

var grip: Grip? = none
var hovered: Week? = none

pub live is_dragging = @grip is not none

// The week of the route that's held, or that would be picked up by a press.
pub live week = if @grip is some(grip) { some(grip.tug.week) } else { @hovered }

// A key can launch the ship in the middle of a drag.
task let_go_at_each_phase {
  restart on game.phase

  let_go()
}

fn place_of(event: PointerEvent, camera: Camera) -> Vector {
  camera.place_at(Vector { x: event.x, y: event.y })
}

// Where several things are in reach, the glowing bead comes first, and the plain route last.
fn tug_under(event: PointerEvent, camera: Camera) -> Tug? {
  if game.phase is :flying | :over { return none }
  place = place_of(event, camera)
  reach = (if event.touch { finger_reach } else { mouse_reach }) / camera.scale
  beads = game.stops.filter_map(stop => stop.nearest?.week)
  glowing = if game.next_miss is some(next) { beads.get(next) } else { none }
  whole_route = List.filled_by(current.trip.route.last_week() + 1, index => Week(index))
  for weeks in [beads.filter(bead => bead == glowing), beads, whole_route] {
    if nearest_within(reach, place, weeks) is some(found) { return Tug.of(current.trip, found) }
  }

  none
}

fn nearest_within(reach: F64, place: Vector, weeks: [Week]) -> Week? {
  ships = current.trip.route.ships
  weeks
    .filter(it => can_move(current.trip, it) and ships[it].position.distance_to(place) <= reach)
    .min_by(it => ships[it].position.distance_to(place))
}

pub fn press(event: PointerEvent, camera: Camera) {
  if event.button != 0 or @is_dragging { return }
  tug = tug_under(event, camera) else return
  offset = current.trip.route.ships[tug.week].position - place_of(event, camera)
  @grip = Grip { tug, pointer_id: event.id, offset }
}

pub fn move(event: PointerEvent, camera: Camera) {
  if @grip is some(grip) {
    if event.id == grip.pointer_id {
      current.follow(grip.tug.toward(place_of(event, camera) + grip.offset, current.trip.plan))
    }
  } else {
    @hovered = tug_under(event, camera)?.week
  }
}

pub fn lift(event: PointerEvent) {
  if @grip?.pointer_id == event.id { let_go() }
}

// Puts the route back as it was before the drag.
pub fn cancel() {
  if @grip is some(grip) { current.follow(grip.tug.start) }
  let_go()
}

pub fn leave() { @hovered = none }

// Leaves the route where it is.
pub fn let_go() {
  @grip = none
  @hovered = none
}
