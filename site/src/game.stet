// The state of the game, and all the ways in which it changes.
import ./rules/plan { Plan }
import ./rules/timetable { Sailing, opening_launch }
import ./rules/trip { Trip }
import ./story/cast { tickets_for }

pub var sailing = Sailing.night_mail
pub var trip = opening_trip(@sailing)

pub live tickets = tickets_for(@sailing, @trip.voyage)

// The date on show, in weeks.
pub live time = F64(@trip.plan.launch.week)

fn opening_trip(chosen: Sailing) -> Trip {
  voyage = chosen.voyage()
  Trip(voyage, Plan { launch: opening_launch(voyage) })
}
