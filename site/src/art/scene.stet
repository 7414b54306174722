// All that the chart shows at one moment.
import ../rules/calendar { Week }
import ../rules/stop { Stop }
import ../rules/trip { Trip }
import ../rules/vector { Vector }
import ../story/cast { Ticket }
import ./camera { Camera }

// `stops` and `tickets` have an item for each passenger. `time` is the date on show, in weeks, and
// `held` is the week of the route that's under the pointer.
pub data Scene {
  trip: Trip,
  stops: List<Stop>,
  tickets: List<Ticket>,
  camera: Camera,
  time: F64,
  held: Week?,
}

pub fn Scene.pixel_of(self, place: Vector) -> Vector { @camera.pixel_of(place) }

pub fn Scene.ship_pixel(self, week: Week) -> Vector { @pixel_of(@trip.route.ships[week].position) }
