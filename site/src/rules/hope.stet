// Whom there's still any point in steering for.
import ./plan { Correction }
import ./route { keeps_past }
import ./stop { Stop, first_miss_ahead, stops_on }
import ./trip { Trip }

// `who` is a passenger who's going to miss their stop.
pub type Hope = bead_ahead(who: Size) | still_awake(who: Size) | nobody

pub fn hope_on(trip: Trip, stops: [Stop]) -> Hope {
  claim (result is :bead_ahead(_)) == (first_miss_ahead(stops, trip.today) is not none)
  claim if result is :bead_ahead(who) { first_miss_ahead(stops, trip.today) == who }
  claim if result is :still_awake(who) {
    who < stops.size
      and stops[who].leaves is none
      and stops[who].passenger.is_awake(trip.today)
      and (if trip.plan.correction is some(planned) { planned.week > trip.today })
      and trip.today + 1 < trip.route.last_week()
  }

  if first_miss_ahead(stops, trip.today) is some(who) { return :bead_ahead(who) }
  if trip.is_corrected() or not trip.has_time_to_correct() { return :nobody }
  who = stops.find_where(stop => not stop.is_served() and stop.passenger.is_awake(trip.today))
    else return :nobody
  :still_awake(who)
}

spec fn corrected(trip: Trip, correction: Correction?) -> Trip {
  var changed = trip
  changed.correct(correction)
  changed
}

// If there's nobody left to steer for, then no correction delivers anyone who isn't on course. A
// route that falls into the sun has advice of its own.
pub proof fn gives_up_only_when_hopeless(trip: Trip, correction: Correction?) {
  require not trip.route.ends_in_sun()
  require hope_on(trip, stops_on(trip.route, trip.voyage.passengers)) == :nobody
  claim every passenger in trip.voyage.passengers {
    if passenger.leaving_week(trip.route) is none {
      passenger.leaving_week(corrected(trip, correction).route) is none
    }
  }

  changed = corrected(trip, correction)
  if changed.plan != trip.plan {
    keeps_past(trip.voyage.system, trip.plan, changed.plan, trip.voyage.last_week, trip.today)
  }
}
