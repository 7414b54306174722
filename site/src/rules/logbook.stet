// All that happens on a trip, in order.
import ./calendar { Week }
import ./flyby { Flyby, flybys }
import ./passenger { Passenger }
import ./route { Route }
import ./trip { Trip }

// Each number is a passenger's position in the voyage's list.
pub type Event =
  | launched
  | woke(Size)
  | left(Size)
  | slept(Size)
  | flew_by(Flyby)
  | corrected
  | towed

pub data Entry { week: Week, event: Event }

// How many of the entries say that this passenger left.
spec fn times_left(entries: [Entry], passenger: Int) -> Int {
  entries.count(entry => entry.event is :left(who) and who == passenger)
}

spec fn one_if_served(passenger: Passenger, route: Route) -> Int {
  if passenger.leaving_week(route) is none { 0 } else { 1 }
}

// This runs to the end of the route, so while the ship is flying, some of it is still to come.
pub fn logbook(trip: Trip) -> List<Entry> {
  claim every i in 1..result.size { result[i - 1].week <= result[i].week }

  // A passenger leaves once if they had the chance, and otherwise never.
  claim every who, passenger in trip.voyage.passengers {
    times_left(result, who) == one_if_served(passenger, trip.route)
  }

  // They leave only during a close pass of their own world, within their waking years.
  claim every entry in result {
    if entry.event is :left(who) {
      who < trip.voyage.passengers.size
        and trip.voyage.passengers[who].may_leave(trip.route, entry.week)
    }
  }

  var entries = ship_entries(trip)
  for who, passenger in trip.voyage.passengers {
    invariant every other, it in trip.voyage.passengers {
      times_left(entries, other) == if other < who { one_if_served(it, trip.route) } else { 0 }
    }

    entries.append(passenger_entries(trip.route, passenger, who))
  }

  entries.sort_by(entry => (entry.week, turn_of(entry.event)))
  entries
}

// The order of the events within one week.
table turn_of(event: Event) -> Int {
  :launched or :flew_by(_) or :corrected => 0
  :slept(_)                              => 1
  :woke(_)                               => 2
  :left(_)                               => 3
  :towed                                 => 4
}

// The speed that a passenger's own world adds, in the flyby that they leave during.
pub fn gain_at_stop(entries: [Entry], passenger: Size) -> F64? {
  leaving = try entries.first_where(entry => entry.event == :left(passenger))
  own_flybys = entries.filter_map(entry => match entry.event {
    :flew_by(flyby) if flyby.world == passenger => some(flyby)
    else => none
  })

  own_flybys.min_by(flyby => (flyby.week - leaving.week).abs())?.gain
}

fn ship_entries(trip: Trip) -> List<Entry> {
  claim every entry in result { entry.event is not :left(_) }

  route = trip.route
  var entries: List<Entry> = [Entry { week: trip.plan.launch.week, event: :launched }]
  for flyby in flybys(trip.voyage.system, route) {
    entries.push(Entry { week: flyby.week, event: :flew_by(flyby) })
  }

  if trip.plan.correction is some(correction) and correction.week < route.last_week() {
    entries.push(Entry { week: correction.week, event: :corrected })
  }

  if route.ends_in_sun() {
    entries.push(Entry { week: route.last_week(), event: :towed })
  }

  entries
}

fn passenger_entries(route: Route, passenger: Passenger, who: Size) -> List<Entry> {
  claim every other: Int {
    times_left(result, other) == if other == who { one_if_served(passenger, route) } else { 0 }
  }

  claim every entry in result {
    if entry.event is :left(it) { it == who and passenger.may_leave(route, entry.week) }
  }

  woke = Entry { week: passenger.wakes(), event: :woke(who) }
  if passenger.leaving_week(route) is some(week) {
    return [woke, Entry { week, event: :left(who) }]
  }

  if route.last_week() < passenger.wakes() { return [] }
  if route.last_week() < passenger.sleeps() { return [woke] }
  [woke, Entry { week: passenger.sleeps(), event: :slept(who) }]
}
