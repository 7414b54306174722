// When passengers wake, and when they leave the ship.
import ./calendar { Week, weeks_per_year }
import ./route { Route }
import ./system { World }

pub type AlarmYear = Int where 0 <= it <= 90
pub type WakingYears = Int where 1 <= it <= 5

// The alarm rings on the first day of its year, counting the first year as 0. A passenger who's
// still aboard after their waking years goes back to sleep for good.
pub data Passenger { world: World, alarm_year: AlarmYear, waking_years: WakingYears }

pub fn Passenger.wakes(self) -> Week { @alarm_year * weeks_per_year }

// The first week in which they're asleep again.
pub fn Passenger.sleeps(self) -> Week { (@alarm_year + @waking_years) * weeks_per_year }

pub fn Passenger.is_awake(self, week: Week) -> Bool {
  claim result == (@alarm_year <= week / weeks_per_year < @alarm_year + @waking_years)

  @wakes() <= week < @sleeps()
}

// They're awake in at least one of the route's weeks.
pub spec fn Passenger.wakes_on(self, route: Route) -> Bool {
  claim result == any week in 0..route.ships.size { @is_awake(week) }

  prove @is_awake(@wakes())

  @wakes() <= route.last_week()
}

// How far the ship is from a world, in one of the route's weeks.
pub spec fn gap(route: Route, world: World, week: Week) -> F64 {
  world.distance_to(route.ships[week].position, week)
}

pub fn is_close_pass(route: Route, world: World, week: Week) -> Bool {
  claim result == (week < route.ships.size and gap(route, world, week) <= world.ring)

  week <= route.last_week() and world.distance_to(route.ships[week].position, week) <= world.ring
}

pub fn Passenger.may_leave(self, route: Route, week: Week) -> Bool {
  @is_awake(week) and is_close_pass(route, @world, week)
}

// The one week in which they leave the ship, which is at their first chance.
pub fn Passenger.leaving_week(self, route: Route) -> Week? {
  claim if result is some(week) { @is_awake(week) and is_close_pass(route, @world, week) }
  claim if result is some(week) {
    every earlier in 0..week { not @may_leave(route, earlier) }
  }

  // Nobody is kept aboard who could have left.
  claim if result is none {
    every week: Week { not @may_leave(route, week) }
  }

  for week in @wakes()..@sleeps() {
    if is_close_pass(route, @world, week) { return week }
  }

  none
}

// The nearest that the ship comes to a world in some stretch of time.
pub data Approach { week: Week, distance: F64 }

// The approach is in one of those weeks, has that week's real distance, and is beaten by no other.
// A distance that isn't a number beats nothing.
pub spec fn is_nearest(
  approach: Approach,
  route: Route,
  world: World,
  from: Int,
  until: Int,
) -> Bool {
  end = min(until, route.ships.size)
  0 <= from <= approach.week < end
    and identical(approach.distance, gap(route, world, approach.week))
    and every week in from..end {
      gap(route, world, week).is_nan() or approach.distance <= gap(route, world, week)
    }
}

// This looks at the weeks from `from` up to `until`, and is none if the route has none of them.
pub fn nearest_approach(route: Route, world: World, from: Week, until: Week) -> Approach? {
  claim (result is none) == (until <= from or route.last_week() < from)
  claim if result is some(found) { is_nearest(found, route, world, from, until) }

  var nearest: Approach? = none
  for week in from..min(until, route.last_week() + 1) {
    invariant (nearest is none) == (week == from)
    invariant if nearest is some(found) { is_nearest(found, route, world, from, week) }

    distance = world.distance_to(route.ships[week].position, week)
    if nearest is some(best) and not (distance < best.distance or best.distance.is_nan()) {
      continue
    }

    nearest = Approach { week, distance }
  }

  nearest
}

// The nearest that they come to any world while they're awake.
pub fn Passenger.approach_to(self, route: Route, world: World) -> Approach? {
  claim (result is none) == not @wakes_on(route)
  claim if result is some(found) { is_nearest(found, route, world, @wakes(), @sleeps()) }
  claim if result is some(found) { @is_awake(found.week) }

  nearest_approach(route, world, @wakes(), @sleeps())
}
