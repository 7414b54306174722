// All that happens on a trip, in order.
import ./calendar { Week }
import ./flyby { Flyby, flybys, is_one_pass }
import ./passenger { Passenger, is_close_pass }
import ./route { Route }
import ./trip { Trip }

// Each number is a passenger's position in the voyage's list.
pub type Event =
  | launched
  | woke(Size)
  | left(Size)
  | slept(Size)
  | flew_by(Flyby)
  | corrected
  | towed

pub data Entry { week: Week, event: Event }

// How many of the entries tell of this event.
spec fn times(entries: [Entry], event: Event) -> Int {
  entries.count(entry => entry.event == event)
}

spec fn once_if(condition: Bool) -> Int {
  if condition { 1 } else { 0 }
}

// A passenger wakes once if the route lasts until their alarm. They leave once if they had the
// chance, and otherwise doze off once if the route lasts that long.
spec fn tells_of(entries: [Entry], who: Size, passenger: Passenger, route: Route) -> Bool {
  is_served = passenger.leaving_week(route) is not none
  times(entries, :woke(who)) == once_if(passenger.wakes_on(route))
    and times(entries, :left(who)) == once_if(is_served)
    and times(entries, :slept(who))
      == once_if(not is_served and passenger.sleeps() <= route.last_week())
}

spec fn is_silent_on(entries: [Entry], who: Size) -> Bool {
  times(entries, :woke(who)) == 0
    and times(entries, :left(who)) == 0
    and times(entries, :slept(who)) == 0
}

// The launch is told once, and so are the piano and the tow if they happen.
spec fn tells_of_ship(entries: [Entry], trip: Trip) -> Bool {
  is_thrown = trip.plan.correction is some(nudge) and nudge.week < trip.route.last_week()
  times(entries, :launched) == 1
    and times(entries, :corrected) == once_if(is_thrown)
    and times(entries, :towed) == once_if(trip.route.ends_in_sun())
}

// Each week in a ring is in the same pass as a flyby that's told.
spec fn tells_of_passes(entries: [Entry], trip: Trip) -> Bool {
  every index, world in trip.voyage.system.worlds {
    every week: Week {
      if is_close_pass(trip.route, world, week) {
        any entry in entries {
          entry.event is :flew_by(flyby)
            and flyby.world == index
            and is_one_pass(trip.route, world, week, flyby.week)
        }
      }
    }
  }
}

spec fn is_on_its_date(entry: Entry, trip: Trip) -> Bool {
  (passengers, route, week) = (trip.voyage.passengers, trip.route, entry.week)
  match entry.event {
    :launched => week == trip.plan.launch.week
    :woke(who) => who < passengers.size and week == passengers[who].wakes() <= route.last_week()
    :left(who) => who < passengers.size and passengers[who].leaving_week(route) == some(week)
    :slept(who) => who < passengers.size and week == passengers[who].sleeps() <= route.last_week()
    :flew_by(flyby) => week == flyby.week
      and flyby.world < passengers.size
      and is_close_pass(route, passengers[flyby.world].world, week)
    :corrected => trip.plan.correction?.week == some(week) and week < route.last_week()
    :towed => week == route.last_week()
  }
}

// This runs to the end of the route, so while the ship is flying, some of it is still to come.
pub fn logbook(trip: Trip) -> List<Entry> {
  claim every i in 1..result.size { result[i - 1].week <= result[i].week }
  claim every who, passenger in trip.voyage.passengers {
    tells_of(result, who, passenger, trip.route)
  }

  claim tells_of_ship(result, trip)
  claim tells_of_passes(result, trip)
  claim every entry in result { is_on_its_date(entry, trip) }

  // They leave only during a close pass of their own world, within their waking years.
  claim every entry in result {
    if entry.event is :left(who) {
      who < trip.voyage.passengers.size
        and trip.voyage.passengers[who].may_leave(trip.route, entry.week)
    }
  }

  // Nobody both steps off and dozes off, or does either one without having woken.
  claim every who in 0..trip.voyage.passengers.size {
    times(result, :left(who)) + times(result, :slept(who)) <= times(result, :woke(who)) <= 1
  }

  // Their waking is told first, even if they step off in the same week.
  claim every i, first in result {
    every j, second in result {
      if first.event is :woke(who) and (second.event == :left(who) or second.event == :slept(who)) {
        i < j
      }
    }
  }

  // Nothing is told after the tow, unless the dock itself was in the sun.
  claim every i, entry in result {
    if entry.event is :towed and trip.plan.launch.week <= entry.week { i == result.size - 1 }
  }

  var entries = ship_entries(trip)
  for who, passenger in trip.voyage.passengers {
    invariant every other, it in trip.voyage.passengers {
      if other < who {
        tells_of(entries, other, it, trip.route)
      } else {
        is_silent_on(entries, other)
      }
    }

    invariant tells_of_ship(entries, trip)
    invariant tells_of_passes(entries, trip)
    invariant every entry in entries { is_on_its_date(entry, trip) }

    theirs = passenger_entries(trip.route, passenger, who)
    prove every event: Event {
      times(entries + theirs, event) == times(entries, event) + times(theirs, event)
    }

    entries.append(theirs)
  }

  entries.sort_by(entry => (entry.week, turn_of(entry.event)))

  // Only a second tow could sort after the tow, and there's no second.
  prove every entry in entries {
    entry.event is :launched or entry.week <= trip.route.last_week()
  }

  prove every i in 1..entries.size {
    entries[i - 1].event is not :towed or entries[i].event is not :towed
  } by {
    counts_both_tows(entries, i)
  }

  entries
}

proof fn counts_both_tows(entries: [Entry], i: Int) {
  require 1 <= i < entries.size
  claim if entries[i - 1].event is :towed and entries[i].event is :towed {
    times(entries, :towed) >= 2
  }
}

// The order of the events within one week.
table turn_of(event: Event) -> Int {
  :launched or :flew_by(_) or :corrected => 0
  :slept(_)                              => 1
  :woke(_)                               => 2
  :left(_)                               => 3
  :towed                                 => 4
}

// The speed that a passenger's own world adds, in the flyby that they leave during.
pub fn gain_at_stop(entries: [Entry], passenger: Size) -> F64? {
  leaving = try entries.first_where(entry => entry.event == :left(passenger))
  own_flybys = entries.filter_map(entry => match entry.event {
    :flew_by(flyby) if flyby.world == passenger => some(flyby)
    else => none
  })

  own_flybys.last_where(flyby => flyby.entered <= leaving.week)?.gain
}

fn ship_entries(trip: Trip) -> List<Entry> {
  claim tells_of_ship(result, trip)
  claim tells_of_passes(result, trip)
  claim every who: Size { is_silent_on(result, who) }
  claim every entry in result { is_on_its_date(entry, trip) }

  route = trip.route
  var entries: List<Entry> = [Entry { week: trip.plan.launch.week, event: :launched }]
  for flyby in flybys(trip.voyage.system, route) {
    invariant times(entries, :launched) == 1
      and times(entries, :corrected) == 0
      and times(entries, :towed) == 0

    entries.push(Entry { week: flyby.week, event: :flew_by(flyby) })
  }

  if trip.piano_throw() is some(correction) {
    entries.push(Entry { week: correction.week, event: :corrected })
  }

  if route.ends_in_sun() {
    entries.push(Entry { week: route.last_week(), event: :towed })
  }

  entries
}

fn passenger_entries(route: Route, passenger: Passenger, who: Size) -> List<Entry> {
  claim tells_of(result, who, passenger, route)
  claim every other: Size { other == who or is_silent_on(result, other) }
  claim every entry in result {
    match entry.event {
      :woke(it) => it == who and entry.week == passenger.wakes() <= route.last_week()
      :left(it) => it == who and passenger.leaving_week(route) == some(entry.week)
      :slept(it) => it == who and entry.week == passenger.sleeps() <= route.last_week()
      else => false
    }
  }

  woke = Entry { week: passenger.wakes(), event: :woke(who) }
  if passenger.leaving_week(route) is some(week) {
    return [woke, Entry { week, event: :left(who) }]
  }

  if route.last_week() < passenger.wakes() { return [] }
  if route.last_week() < passenger.sleeps() { return [woke] }
  [woke, Entry { week: passenger.sleeps(), event: :slept(who) }]
}
