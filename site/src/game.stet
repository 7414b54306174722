// The state of the game, and all the ways in which it changes.
import ./rules/plan { Launch, Plan }
import ./rules/stop { stops_on }
import ./rules/timetable { Sailing, opening_launch }
import ./rules/trip { Trip }
import ./story/cast { tickets_for }

pub var sailing = Sailing.night_mail
pub var trip = opening_trip(@sailing)

pub live tickets = tickets_for(@sailing, @trip.voyage)
pub live stops = stops_on(@trip.route, @trip.voyage.passengers)
pub live served = @stops.count(stop => stop.is_served())

// The date on show, in weeks.
pub live time = F64(@trip.plan.launch.week)

fn opening_trip(chosen: Sailing) -> Trip {
  voyage = chosen.voyage()
  Trip(voyage, Plan { launch: opening_launch(voyage) })
}

pub fn aim(launch: Launch) { @trip.aim(launch) }

// Changes as much of the plan as the trip still allows.
pub fn follow(plan: Plan) {
  if plan.launch != @trip.plan.launch { @trip.aim(plan.launch) }
  if plan.correction != @trip.plan.correction { @trip.correct(plan.correction) }
}
