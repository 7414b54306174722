// Whom there's still any point in steering for.
import ./plan { Correction }
import ./stop { Stop, first_miss_ahead, stops_on }
import ./trip { Trip }

// `who` is a passenger who's going to miss their stop.
pub type Hope = bead_ahead(who: Size) | nobody

pub fn hope_on(trip: Trip, stops: [Stop]) -> Hope {
  if first_miss_ahead(stops, trip.today) is some(who) { return :bead_ahead(who) }
  :nobody
}

spec fn corrected(trip: Trip, correction: Correction?) -> Trip {
  var changed = trip
  changed.correct(correction)
  changed
}

// If there's nobody left to steer for, then no correction delivers anyone who isn't on course. A
// route that falls into the sun has advice of its own.
pub proof fn gives_up_only_when_hopeless(trip: Trip, correction: Correction?) {
  require not trip.route.ends_in_sun()
  require hope_on(trip, stops_on(trip.route, trip.voyage.passengers)) == :nobody
  claim every passenger in trip.voyage.passengers {
    if passenger.leaving_week(trip.route) is none {
      passenger.leaving_week(corrected(trip, correction).route) is none
    }
  }
}
