// All that the chart shows at one moment.
import ../rules/calendar { Week }
import ../rules/stop { Stop }
import ../rules/trip { Trip }
import ../rules/vector { Vector }
import ../story/cast { Ticket }
import ./camera { Camera }

pub data Scene {
  trip: Trip,
  stops: List<Stop>,  // This and `tickets` have an item for each passenger.
  tickets: List<Ticket>,
  camera: Camera,
  time: F64,                // The date on show, in weeks.
  liveliness: F64 = 0.0,    // At 0 the chart shows the plan, and at 1 the worlds in motion.
  next_miss: Size? = none,  // The passenger whose bead stands out.
  held: Week? = none,       // The week of the route that's under the pointer.
}

pub fn Scene.pixel_of(self, place: Vector) -> Vector { @camera.pixel_of(place) }

pub fn Scene.ship_pixel(self, week: Week) -> Vector { @pixel_of(@trip.route.ships[week].position) }

// The stops after the next miss will all move once that's mended, so the plan shows them faintly.
pub fn Scene.emphasis_of(self, passenger: Size) -> F64 {
  if @next_miss is some(next) and passenger > next { 0.45 + 0.55 * @liveliness } else { 1.0 }
}
