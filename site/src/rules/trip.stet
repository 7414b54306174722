// One try at a voyage, from aiming to the end. The preview and the flight are the same route, which
// is drawn whole while the player aims, and then revealed a week at a time.
import ./calendar { Week }
import ./passenger { Passenger }
import ./plan { Correction, FlyablePlan, Launch, Plan }
import ./route { Route, ignores_idle_correction, keeps_past, share_past }
import ./stop { count_on_course, stops_on }
import ./voyage { Voyage }

pub type Trip {
  pub readonly voyage: Voyage,
  pub readonly plan: Plan,
  pub readonly route: Route,
  pub readonly is_launched: Bool = false,
  pub readonly today: Week = 0,
}
  // The route is always the real flight for the plan as it stands.
  claim identical(@route, @voyage.route_of(@plan))
  claim @today <= @route.last_week()
  claim @is_launched or @today == 0
  claim not @plan.is_corrected_by(@plan.launch.week)
  // The only piano is never spent on a nudge of nothing.
  claim if @is_corrected() { @plan.correction?.speed != 0 }
  // Only aiming and correcting change the route, so the ship flies what was last previewed.
  claim every method except [aim, correct] { identical(@route, old @route) }
  claim every method { carries_on(old self, self) }
  // Only correcting changes the correction, though one with no speed is dropped once the ship is
  // away.
  claim every method except [correct] {
    @plan.correction == old @plan.correction
      or (@is_launched and old @plan.correction?.speed == 0 and @plan.correction is none)
  }

// It's the same trip, and nothing that had happened in it has been undone.
pub spec fn carries_on(before: Trip, after: Trip) -> Bool {
  // Once the ship is away, its launch and the route behind it can't change.
  keeps_flown = if before.is_launched {
    after.is_launched
      and after.plan.launch == before.plan.launch
      and after.today >= before.today
      and share_past(before.route, after.route, before.today)
  }

  // A correction that has been made can't be taken back or replaced by a second.
  keeps_correction = if before.is_corrected() { after.is_corrected() and after.plan == before.plan }

  // Whoever has left stays gone, and never leaves again in some other week.
  keeps_leavings = every passenger in after.voyage.passengers {
    if before.left_in(passenger) is some(week) { after.left_in(passenger) == some(week) }
  }

  identical(after.voyage, before.voyage) and keeps_flown and keeps_correction and keeps_leavings
}

// A correction that would come before the launch is put off until the week after it.
pub fn Trip.new(voyage: Voyage, wanted: Plan) -> Trip {
  claim not result.is_launched and result.plan.launch == wanted.launch
  claim identical(result.voyage, voyage)
  claim result.plan.correction == put_off(wanted.correction, wanted.launch)

  var plan = wanted
  if edit plan.correction is some(correction) {
    correction.week = max(correction.week, plan.launch.week + 1)
  }

  Trip { voyage, plan, route: voyage.route_of(plan) }
}

spec fn put_off(correction: Correction?, launch: Launch) -> Correction? {
  wanted = try correction
  if wanted.week > launch.week { wanted } else { Correction { ..wanted, week: launch.week + 1 } }
}

pub fn Trip.is_corrected(self) -> Bool {
  claim result == (@plan.correction is some(correction) and correction.week <= @today)

  @plan.is_corrected_by(@today)
}

// Whether the trip can change to just that plan, without changing anything that has happened.
pub fn Trip.allows(self, plan: FlyablePlan) -> Bool {
  claim result
    == if @is_launched {
      plan.launch == @plan.launch
        and (if @plan.correction is some(planned) { planned.week > @today })
        and (if plan.correction is some(wanted) { wanted.week > @today })
    }

  not @is_launched
    or (plan.launch == @plan.launch and not @is_corrected() and not plan.is_corrected_by(@today))
}

// While the player aims, it's the week of the launch.
pub fn Trip.week(self) -> Week {
  if @is_launched { @today } else { @plan.launch.week }
}

// Whether a correction that's set for next week would come before the end of the route.
pub fn Trip.has_time_to_correct(self) -> Bool { @week() + 1 < @route.last_week() }

// The plan's correction, if the route lasts long enough for the piano to be thrown.
pub fn Trip.piano_throw(self) -> Correction? {
  correction = try @plan.correction
  if correction.week < @route.last_week() { correction } else { none }
}

pub fn Trip.is_over(self) -> Bool {
  claim result == (@is_launched and @today + 1 == @route.ships.size)

  @is_launched and @today == @route.last_week()
}

// The week in which the passenger left, if that has happened yet.
pub fn Trip.left_in(self, passenger: Passenger) -> Week? {
  claim if result is some(week) {
    week <= @today and passenger.leaving_week(@route) == some(week)
  }

  claim (result is not none)
    == (@is_launched and any week in 0..=@today { passenger.may_leave(@route, week) })

  week = try passenger.leaving_week(@route)
  if @is_launched and week <= @today { week } else { none }
}

pub fn Trip.delivered(self) -> Size {
  claim result == @voyage.passengers.count(passenger => {
    @is_launched and passenger.leaving_week(@route) is some(week) and week <= @today
  })

  @voyage.passengers.count(passenger => @left_in(passenger) is not none)
}

// The date stops short of the correction. This does nothing after the launch.
pub fn Trip.aim(edit self, launch: Launch) {
  claim if old @is_launched {
    identical(self, old self)
  } else {
    not @is_launched
      and @plan.launch == Launch { ..launch, week: min(launch.week, old @plan.latest_launch()) }
  }

  if @is_launched { return }
  week = min(launch.week, @plan.latest_launch())
  self = Trip(@voyage, Plan { ..@plan, launch: Launch { ..launch, week } })
}

// Sets, changes or cancels the correction. This does nothing if the correction has been made, or if
// the new one would be in the past or before the launch.
pub fn Trip.correct(edit self, correction: Correction?) {
  spec is_in_time = if correction is some(new) { new.week > max(old @today, old @plan.launch.week) }
  claim @plan.correction
    == if is_in_time and not old @is_corrected() { correction } else { old @plan.correction }
  claim @plan.launch == old @plan.launch
    and @today == old @today
    and @is_launched == old @is_launched

  plan = Plan { launch: @plan.launch, correction }
  if @is_corrected() or plan.is_corrected_by(max(@today, plan.launch.week)) { return }
  proof keeps_past(@voyage.system, @plan, plan, @voyage.last_week, @today)
  @plan = plan
  @route = @voyage.route_of(plan)
}

pub fn Trip.launch(edit self) {
  // The ship flies just the route that was previewed.
  claim @is_launched and identical(@route, old @route)
  claim @today == max(old @today, min(@plan.launch.week, @route.last_week()))

  @is_launched = true
  @advance_to(@plan.launch.week)
}

// Time only goes forward, and stops at the end of the route. A correction with no speed is dropped.
pub fn Trip.advance_to(edit self, week: Week) {
  claim identical(@route, old @route) and @is_launched == old @is_launched
  claim if @is_launched and old @today <= week <= @route.last_week() { @today == week }
  claim if @is_launched and week >= @route.last_week() { @is_over() }
  claim @today <= max(old @today, week)
  claim if @is_launched { @plan.correction?.speed != 0 }
  claim @plan == old @plan or (old @plan.correction?.speed == 0 and @plan.correction is none)

  if not @is_launched { return }
  if @plan.correction?.speed == 0 {
    proof ignores_idle_correction(@voyage.system, @plan, @voyage.last_week)
    @plan.correction = none
  }

  @today = max(@today, min(week, @route.last_week()))
}

// Those who are shown as on course are just those whom the flight delivers, each in the week that
// was shown, unless the route is changed by aiming or correcting.
pub proof fn delivers_those_on_course(shown: Trip, ended: Trip) {
  require identical(ended.voyage, shown.voyage), identical(ended.route, shown.route)
  require ended.is_over()

  spec stops = stops_on(shown.route, shown.voyage.passengers)
  claim every who, passenger in ended.voyage.passengers {
    ended.left_in(passenger) == stops[who].leaves
      and (ended.left_in(passenger) is not none) == stops[who].is_served()
  }

  claim ended.delivered() == count_on_course(stops)
}
