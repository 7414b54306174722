// The part of the system that a voyage is played in. It's usually to one side of the sun, so
// showing just that part makes everything larger.
import ../rules/plan { Plan }
import ../rules/vector { Vector }
import ../rules/voyage { Voyage }

// In AU. This leaves room for a ring and its name.
const margin = 1.7

pub data Frame { low: Vector, high: Vector }

pub fn Frame.center(self) -> Vector { @low.toward(@high, 0.5) }
pub fn Frame.size(self) -> Vector { @high - @low }

pub fn Frame.has(self, place: Vector) -> Bool {
  @low.x <= place.x <= @high.x and @low.y <= place.y <= @high.y
}

fn Frame.take_in(edit self, place: Vector, room: F64) {
  @low = Vector { x: min(@low.x, place.x - room), y: min(@low.y, place.y - room) }
  @high = Vector { x: max(@high.x, place.x + room), y: max(@high.y, place.y + room) }
}

// It holds the dock's orbit, the recorded flight, and each world in its passenger's waking years.
pub fn frame_of(voyage: Voyage) -> Frame {
  var frame = Frame { low: Vector {}, high: Vector {} }
  frame.take_in(Vector {}, voyage.system.dock.radius + margin)
  for ship in voyage.route_of(Plan { launch: voyage.recorded }).ships {
    frame.take_in(ship.position, margin)
  }

  for passenger in voyage.passengers {
    for week in passenger.wakes()..passenger.sleeps() {
      frame.take_in(passenger.world.orbit.position_at(F64(week)), margin)
    }
  }

  frame
}
