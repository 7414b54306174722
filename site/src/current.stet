// The voyage that's chosen, and the trip that's being made on it. Only this file can change them,
// so no handler can put an earlier trip back. Each function here claims that the trip carries on,
// apart from `return_to_dock` and `choose`, which app.stet limits. Give any new one that claim too.
// In case that's forgotten, current.tests tries the page's controls and keys.
//
// To change the plan, a control calls `aim`, `correct`, `replace_plan` or `put_plan_back`. Every
// other function here is only for the callers that app.stet's claims list.
import ./rules/calendar { Week }
import ./rules/plan { Correction, FlyablePlan, Launch, Plan }
import ./rules/steps { Steps }
import ./rules/timetable { Sailing, opening_launch }
import ./rules/trip { Trip, carries_on }
import ./saves

pub var sailing = saves.last_sailing()
pub var trip = opening_trip(@sailing)

// The player's own plan, which a hint or Start over has replaced, while it can still be put back.
pub var replaced_plan: FlyablePlan? = none

// The steps in the chosen voyage's dock, and those that each voyage had when it was left.
var dock_steps = Steps(@trip.plan)
var steps_left_on = Map<Sailing, Steps>()

// The steps since the launch. Nothing in flight touches the dock's, so to those, the whole flight
// is one step that's still under way.
var flight_steps = Steps.unlimited(@trip.plan)

live steps = if @trip.is_launched { @flight_steps } else { @dock_steps }

// Each gives a whole plan or nothing, so a step is out of reach once the ship has overtaken it.
pub live can_undo = @steps.can_undo(@trip.plan) and @trip.allows(@steps.undone(@trip.plan).start)
pub live can_redo = @steps.can_redo(@trip.plan) and @trip.allows(@steps.redone(@trip.plan).start)

fn opening_trip(chosen: Sailing) -> Trip {
  voyage = chosen.voyage()
  Trip(voyage, saves.plan_for(chosen) else Plan { launch: opening_launch(voyage) })
}

pub fn choose(chosen: Sailing) {
  claim @sailing == chosen and identical(@trip.voyage, chosen.voyage()) and not @trip.is_launched
  claim @replaced_plan is none

  // The steps stay with their own voyage.
  claim identical(@steps_left_on.get(old @sailing), some(old @dock_steps.ended(@trip.plan)))
  claim every other: Sailing {
    other == old @sailing or identical(@steps_left_on.get(other), (old @steps_left_on).get(other))
  }

  claim identical(
    @dock_steps,
    (@steps_left_on.get(chosen) else Steps(@trip.plan)).resumed(@trip.plan),
  )

  @steps_left_on[@sailing] = @dock_steps.ended(@trip.plan)
  @sailing = chosen
  @trip = opening_trip(chosen)
  @dock_steps = (@steps_left_on.get(chosen) else Steps(@trip.plan)).resumed(@trip.plan)
  @replaced_plan = none
}

pub fn return_to_dock() {
  claim identical(@trip.voyage, old @trip.voyage) and @trip.plan == old @trip.plan
  claim not @trip.is_launched
  claim identical(@dock_steps, old @dock_steps)

  @trip = Trip(@trip.voyage, @trip.plan)
}

pub fn aim(launch: Launch) {
  claim carries_on(old @trip, @trip) and identical(@dock_steps, old @dock_steps)
  claim @replaced_plan == if @trip.plan == old @trip.plan { old @replaced_plan } else { none }

  before = @trip.plan
  @trip.aim(launch)
  if @trip.plan != before { @replaced_plan = none }
}

pub fn correct(correction: Correction?) {
  claim carries_on(old @trip, @trip) and identical(@dock_steps, old @dock_steps)
  claim @replaced_plan == if @trip.plan == old @trip.plan { old @replaced_plan } else { none }

  before = @trip.plan
  @trip.correct(correction)
  if @trip.plan != before { @replaced_plan = none }
}

// Changes as much of the plan as the trip still allows.
pub fn follow(plan: Plan) {
  claim carries_on(old @trip, @trip) and identical(@dock_steps, old @dock_steps)
  claim @trip.today == old @trip.today and @trip.is_launched == old @trip.is_launched
  claim if not plan.is_corrected_by(plan.launch.week) and old @trip.allows(plan) {
    @trip.plan == plan
  }

  // A correction that's in the new launch's way has to move first.
  if @trip.plan.is_corrected_by(plan.launch.week) { correct(plan.correction) }
  if plan.launch != @trip.plan.launch { aim(plan.launch) }
  if plan.correction != @trip.plan.correction { correct(plan.correction) }
}

// Sets a launch that the player didn't make, with no correction.
pub fn replace_plan(launch: Launch) {
  claim carries_on(old @trip, @trip) and identical(@dock_steps, old @dock_steps)
  claim @trip.plan == if old @trip.is_launched { old @trip.plan } else { Plan { launch } }
  claim if old @replaced_plan is none and @trip.plan != old @trip.plan {
    @replaced_plan == old @trip.plan
  } else {
    @replaced_plan == old @replaced_plan
  }

  plan = Plan { launch }
  if @trip.is_launched or plan == @trip.plan { return }
  own_plan = @replaced_plan else @trip.plan
  follow(plan)
  @replaced_plan = own_plan
}

pub fn put_plan_back() {
  claim carries_on(old @trip, @trip) and identical(@dock_steps, old @dock_steps)
  claim if not old @trip.is_launched and old @replaced_plan is some(plan) {
    @trip.plan == plan and @replaced_plan is none
  } else {
    identical(@trip, old @trip)
  }

  if @trip.is_launched { return }
  follow(@replaced_plan.take() else return)
}

fn set_steps(changed: Steps) {
  if @trip.is_launched { @flight_steps = changed } else { @dock_steps = changed }
}

pub fn end_step() {
  claim identical(@trip, old @trip)
  claim identical(@steps, old @steps.ended(@trip.plan))
  claim if @trip.is_launched { identical(@dock_steps, old @dock_steps) }

  set_steps(@steps.ended(@trip.plan))
}

pub fn undo() {
  claim carries_on(old @trip, @trip)
  claim @trip.today == old @trip.today and @trip.is_launched == old @trip.is_launched
  claim if @trip.is_launched { identical(@dock_steps, old @dock_steps) }
  claim if old @steps.can_undo(@trip.plan) and old @trip.allows(@steps.undone(@trip.plan).start) {
    identical(@steps, old @steps.undone(@trip.plan))
      and @trip.plan == @steps.start
      and @replaced_plan is none
  } else {
    identical(@trip, old @trip) and identical(@steps, old @steps)
  }

  if not @can_undo { return }
  set_steps(@steps.undone(@trip.plan))
  follow(@steps.start)
  @replaced_plan = none
}

pub fn redo() {
  claim carries_on(old @trip, @trip)
  claim @trip.today == old @trip.today and @trip.is_launched == old @trip.is_launched
  claim if @trip.is_launched { identical(@dock_steps, old @dock_steps) }
  claim if old @steps.can_redo(@trip.plan) and old @trip.allows(@steps.redone(@trip.plan).start) {
    identical(@steps, old @steps.redone(@trip.plan))
      and @trip.plan == @steps.start
      and @replaced_plan is none
  } else {
    identical(@trip, old @trip) and identical(@steps, old @steps)
  }

  if not @can_redo { return }
  set_steps(@steps.redone(@trip.plan))
  follow(@steps.start)
  @replaced_plan = none
}

// Pausing and resuming come here too. If a correction with no speed is dropped, that's no step.
pub fn launch() {
  claim carries_on(old @trip, @trip) and identical(@trip.route, old @trip.route)
  claim @trip.is_launched
  claim if old @trip.is_launched {
    identical(@dock_steps, old @dock_steps)
      and identical(@steps, (old @steps.ended(@trip.plan)).resumed(@trip.plan))
  } else {
    // The dock's next step starts from the plan that was launched, and the flight has none yet.
    identical(@dock_steps, old @dock_steps.ended(@trip.plan))
      and @dock_steps.start == old @trip.plan
      and not @steps.can_undo(@trip.plan)
      and not @steps.can_redo(@trip.plan)
  }

  end_step()
  if not @trip.is_launched { @flight_steps = Steps.unlimited(@trip.plan) }
  @trip.launch()
  @flight_steps = @flight_steps.resumed(@trip.plan)
}

pub fn advance_to(week: Week) {
  claim carries_on(old @trip, @trip) and identical(@trip.route, old @trip.route)
  claim identical(@dock_steps, old @dock_steps)

  @trip.advance_to(week)
}

// Before it proves a claim about a var, the prover asks for one value of the var's type.
const sample_trip =
  Trip(Sailing.night_mail.voyage(), Plan { launch: Launch { week: 0, heading: 0, speed: 400 } })

pub spec fn some_trip() -> Trip { sample_trip }
