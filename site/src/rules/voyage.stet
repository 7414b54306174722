// A system and its five passengers, whose alarms are set from a recorded flight.
import ./calendar { Week, weeks_per_year }
import ./flyby { flybys }
import ./passenger { AlarmYear, Passenger, WakingYears }
import ./plan { Launch, Plan, last_launch_week }
import ./route { Route, fly }
import ./system { System }

pub const passenger_count = 5

// The recorded flight has to have made every stop by this week.
pub const last_stop_week = 40 * weeks_per_year

// The passengers are in the order that they wake, and each is bound for the world that has the same
// position in the system's list.
pub type Voyage {
  pub readonly system: System,
  pub readonly passengers: List<Passenger>,
  pub readonly recorded: Launch,
  pub readonly last_week: Week,
}
  claim @passengers.size == passenger_count and @system.worlds.size == passenger_count
  claim every i in 0..passenger_count { identical(@passengers[i].world, @system.worlds[i]) }
  // Everyone is still asleep at the launch, however late that is.
  claim @passengers[0].wakes() > last_launch_week
  // No two alarms are set for the same year, and only one passenger is awake at a time.
  claim every i in 1..passenger_count { @passengers[i - 1].sleeps() <= @passengers[i].wakes() }
  // The voyage lasts until everyone has had their waking years.
  claim @last_week == @passengers[passenger_count - 1].sleeps()
  // Every voyage can be won, with no correction.
  claim serves_all(fly(@system, Plan { launch: @recorded }, @last_week), @passengers)

pub fn serves_all(route: Route, passengers: [Passenger]) -> Bool {
  claim result == every passenger in passengers { passenger.leaving_week(route) is not none }

  passengers.all(passenger => passenger.leaving_week(route) is not none)
}

// Flies `launch`, and sets each alarm from the week in which it passes that passenger's world. It's
// none if the flight misses a world, or if its passes are too early, out of order or too near each
// other.
pub fn Voyage.record(system: System, launch: Launch, waking_years: WakingYears) -> Voyage? {
  claim if result is some(voyage) {
    voyage.recorded == launch and identical(voyage.system, system)
  }

  if system.worlds.size != passenger_count { return none }
  passengers = try book(system, fly(system, Plan { launch }, last_stop_week), waking_years)
  if passengers[0].wakes() <= last_launch_week { return none }
  for i in 1..passenger_count {
    if passengers[i].wakes() < passengers[i - 1].sleeps() { return none }
  }

  last_week = passengers[passenger_count - 1].sleeps()
  if not serves_all(fly(system, Plan { launch }, last_week), passengers) { return none }
  Voyage { system, passengers, recorded: launch, last_week }
}

// A passenger for each world, who's awake for the route's first flyby of it.
fn book(system: System, route: Route, waking_years: WakingYears) -> List<Passenger>? {
  claim if result is some(booked) {
    booked.size == system.worlds.size
      and every i in 0..booked.size { identical(booked[i].world, system.worlds[i]) }
  }

  passes = flybys(system, route)
  var passengers = List<Passenger>()
  for index, world in system.worlds {
    stop = try passes.first_where(pass => pass.world == index)
    passengers.push(Passenger {
      world,
      alarm_year: alarm_for(stop.week, waking_years),
      waking_years,
    })
  }

  passengers
}

// The year that puts `week` nearest to the middle of the waking years.
fn alarm_for(week: Week, waking_years: WakingYears) -> AlarmYear {
  require week <= last_stop_week
  claim result <= week / weeks_per_year < result + waking_years

  max(0, (week - (waking_years - 1) * weeks_per_year / 2) / weeks_per_year)
}

pub fn Voyage.route_of(self, plan: Plan) -> Route {
  claim identical(result, fly(@system, plan, @last_week))

  fly(@system, plan, @last_week)
}
