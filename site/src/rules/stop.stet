// How a route turns out for one passenger.
import ./calendar { Week }
import ./passenger { Approach, Passenger, is_close_pass, is_nearest }
import ./route { Route }

// `nearest` is the best approach to their own world in their waking years. It's none if the route
// ends before they wake.
pub data Stop { passenger: Passenger, leaves: Week?, nearest: Approach? }

pub fn stops_on(route: Route, passengers: [Passenger]) -> List<Stop> {
  claim result.size == passengers.size
  claim every who, stop in result {
    identical(stop.passenger, passengers[who])
      and stop.leaves == passengers[who].leaving_week(route)
  }

  // Everyone who wakes has a bead, at the nearest that they come to their own world while awake.
  claim every stop in result {
    it = stop.passenger
    match stop.nearest {
      some(bead) => is_nearest(bead, route, it.world, it.wakes(), it.sleeps())
      none => not it.wakes_on(route)
    }
  }

  // The bead is in its ring just when they're on course.
  claim every stop in result {
    stop.is_served()
      == (stop.nearest is some(bead) and is_close_pass(route, stop.passenger.world, bead.week))
  }

  passengers.map(passenger => Stop {
    passenger,
    leaves: passenger.leaving_week(route),
    nearest: passenger.approach_to(route, passenger.world),
  })
}

pub fn Stop.is_served(self) -> Bool { @leaves is not none }

pub fn count_on_course(stops: [Stop]) -> Size { stops.count(stop => stop.is_served()) }

// The first passenger who's going to miss their stop, and whose bead isn't behind the ship.
pub fn first_miss_ahead(stops: [Stop], today: Week) -> Size? {
  claim if result is some(who) { who < stops.size and is_miss_ahead(stops[who], today) }
  claim every who in 0..(result else stops.size) { not is_miss_ahead(stops[who], today) }

  stops.find_where(stop => not stop.is_served() and today <= (stop.nearest?.week else today))
}

// Someone who never wakes has no bead to fall behind.
spec fn is_miss_ahead(stop: Stop, today: Week) -> Bool {
  stop.leaves is none and not (stop.nearest is some(bead) and bead.week < today)
}

// Whether the passenger is awake and still aboard, at a time in weeks.
pub fn Stop.is_waiting_at(self, time: F64) -> Bool {
  F64(@passenger.wakes()) <= time < F64(@leaves else @passenger.sleeps())
}

// How far outside the ring the ship stays, in AU. It's rounded up, so a miss never reads as 0.00.
pub fn Stop.miss(self) -> F64? {
  claim (result is none) == (@is_served() or @nearest is none)

  nearest = try @nearest
  if @is_served() { return none }
  ((nearest.distance - @passenger.world.ring) * 100.0).ceil() / 100.0
}
