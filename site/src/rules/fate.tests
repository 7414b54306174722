import ./plan { Launch, Plan }
import ./route { fly }
import ./system { Orbit, System }

// The ship waits in a dock at 1 AU, and laps each of these massless worlds.
fn world_at(radius: F64) -> World {
  World { orbit: Orbit { radius, phase: 0.0 }, mass: 0.0, ring: 0.3 }
}

fn fate_among(radii: [F64], own: F64, alarm_year: Int = 0) -> Fate {
  system = System { dock: Orbit { radius: 1.0, phase: 0.0 }, worlds: radii.map(world_at) }
  route = fly(system, Plan { launch: Launch { week: 143, heading: 0, speed: 100 } }, 100)
  fate_of(Passenger { world: world_at(own), alarm_year, waking_years: 1 }, route, system.worlds)
}

test "the right world wins, even if a wrong one is nearer" {
  expect fate_among([1.1, 1.2], 1.2) == :delivered(0)
}

test "the wrong world is the nearest one in sight that isn't their own" {
  expect fate_among([3.0, 1.5, 2.0, 3.2], 1.5) == :wrong_world(2, 0)
}

test "with no other world in sight, they wake adrift" {
  expect fate_among([3.6, 4.0], 4.0, alarm_year: 1) == :adrift(55)
}

test "if the route ends before their alarm, they never wake" {
  expect fate_among([1.1], 1.1, alarm_year: 3) == :never_woke
}
