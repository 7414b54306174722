import ./plan { Launch, Plan }
import ./route { fly }
import ./system { Orbit, System }

// The ship waits in a dock that goes round in a year. A world without mass goes round in eight,
// with a ring so wide that the ship is inside it for some weeks each time that it laps the world:
// in weeks 0 to 5, 50 to 60, 105 to 115, and so on.
const lapped = World { orbit: Orbit { radius: 4.0, phase: 0.0 }, mass: 0.0, ring: 3.25 }

fn waiting_until(last_week: Week) -> Route {
  system = System { dock: Orbit { radius: 1.0, phase: 0.0 }, worlds: [lapped] }
  fly(system, Plan { launch: Launch { week: 143, heading: 0, speed: 100 } }, last_week)
}

fn sleeper(alarm_year: AlarmYear, waking_years: WakingYears) -> Passenger {
  Passenger { world: lapped, alarm_year, waking_years }
}

test "waking years run from one New Year to another" {
  passenger = sleeper(2, 3)
  expect not passenger.is_awake(95) and passenger.is_awake(96)
  expect passenger.is_awake(239) and not passenger.is_awake(240)
}

test "a passenger sleeps through one pass, and leaves as the next begins" {
  expect sleeper(1, 1).leaving_week(waiting_until(143)) == 50
}

test "a passenger who's awake for two passes leaves at the first" {
  expect sleeper(1, 2).leaving_week(waiting_until(143)) == 50
}

test "a passenger who wakes during a pass leaves at once" {
  expect sleeper(0, 1).leaving_week(waiting_until(143)) == 0
}

test "nobody leaves at a ring that the ship doesn't reach, or after the route has ended" {
  narrow = Passenger { ..sleeper(1, 1), world: World { ..lapped, ring: 2.99 } }
  expect narrow.leaving_week(waiting_until(143)) is none
  expect sleeper(1, 1).leaving_week(waiting_until(49)) is none
  expect sleeper(1, 1).leaving_week(waiting_until(50)) == 50
}

test "the nearest approach is the nearest while they're awake" {
  approach = sleeper(1, 1).approach_to(waiting_until(143), lapped) else panic("they were awake")
  expect approach.week == 55 and approach.distance.is_near(3.0, 0.001)
  expect sleeper(3, 1).approach_to(waiting_until(143), lapped) is none
}

test "a passenger who's awake only for the route's last week has a nearest approach" {
  expect sleeper(1, 1).approach_to(waiting_until(48), lapped)?.week == 48
  expect sleeper(1, 1).approach_to(waiting_until(47), lapped) is none
}

test "the very edge of a ring counts as inside it" {
  route = waiting_until(143)
  edge = lapped.distance_to(route.ships[55].position, 55)
  expect is_close_pass(route, World { ..lapped, ring: edge }, 55)
  expect not is_close_pass(route, World { ..lapped, ring: edge - 1e-9 }, 55)
}
