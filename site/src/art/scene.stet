// All that the chart shows at one moment.
import ../rules/calendar { Week }
import ../rules/stop { Stop }
import ../rules/trip { Trip }
import ../rules/vector { Vector }
import ../story/cast { Ticket }
import ./camera { Camera }

pub data Scene {
  trip: Trip,
  stops: List<Stop>,  // This and `tickets` have an item for each passenger.
  tickets: List<Ticket>,
  camera: Camera,
  time: F64,        // The date on show, in weeks.
  liveliness: F64,  // At 0 the chart shows the plan, and at 1 the worlds in motion.
  held: Week?,      // The week of the route that's under the pointer.
}

pub fn Scene.pixel_of(self, place: Vector) -> Vector { @camera.pixel_of(place) }

pub fn Scene.ship_pixel(self, week: Week) -> Vector { @pixel_of(@trip.route.ships[week].position) }
