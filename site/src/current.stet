// The voyage that's chosen, and the trip that's being made on it. Only this file can change them,
// so no handler can put an earlier trip back. Each function here claims that the trip carries on,
// apart from `return_to_dock` and `choose`, which app.stet limits. Give any new one that claim too.
import ./progress
import ./rules/calendar { Week }
import ./rules/plan { Correction, Launch, Plan }
import ./rules/timetable { Sailing, opening_launch }
import ./rules/trip { Trip, carries_on }

pub var sailing = progress.last_sailing()
pub var trip = opening_trip(@sailing)

fn opening_trip(chosen: Sailing) -> Trip {
  voyage = chosen.voyage()
  Trip(voyage, progress.plan_for(chosen) else Plan { launch: opening_launch(voyage) })
}

pub fn choose(chosen: Sailing) {
  claim @sailing == chosen and identical(@trip.voyage, chosen.voyage()) and not @trip.is_launched

  @sailing = chosen
  @trip = opening_trip(chosen)
}

pub fn return_to_dock() {
  claim identical(@trip.voyage, old @trip.voyage) and @trip.plan == old @trip.plan
  claim not @trip.is_launched

  @trip = Trip(@trip.voyage, @trip.plan)
}

pub fn aim(launch: Launch) {
  claim carries_on(old @trip, @trip)

  @trip.aim(launch)
}

pub fn correct(correction: Correction?) {
  claim carries_on(old @trip, @trip)

  @trip.correct(correction)
}

pub fn launch() {
  claim carries_on(old @trip, @trip) and identical(@trip.route, old @trip.route)
  claim @trip.is_launched

  @trip.launch()
}

pub fn advance_to(week: Week) {
  claim carries_on(old @trip, @trip) and identical(@trip.route, old @trip.route)

  @trip.advance_to(week)
}

// Before it proves a claim about a var, the prover asks for one value of the var's type.
const sample_trip =
  Trip(Sailing.night_mail.voyage(), Plan { launch: Launch { week: 0, heading: 0, speed: 400 } })

pub spec fn some_trip() -> Trip { sample_trip }
