import ./plan { Launch, Plan }
import ./route { fly }
import ./system { Orbit, System }

// The ship waits in a dock at 1 AU, and laps each of these massless worlds.
fn world_at(radius: F64) -> World {
  World { orbit: Orbit { radius, phase: 0.0 }, mass: 0.0, ring: 0.3 }
}

fn fate_among(radii: [F64], own: F64, alarm_year: Int = 0) -> Fate {
  system = System { dock: Orbit { radius: 1.0, phase: 0.0 }, worlds: radii.map(world_at) }
  route = fly(system, Plan { launch: Launch { week: 143, heading: 0, speed: 100 } }, 100)
  fate_of(Passenger { world: world_at(own), alarm_year, waking_years: 1 }, route, system.worlds)
}

test "the right world wins, even if a wrong one is nearer" {
  expect fate_among([1.1, 1.2], 1.2) == :delivered(0)
}

test "the wrong world is the nearest one, if that's in sight and isn't their own" {
  expect fate_among([3.0, 3.5, 2.0, 3.2], 3.5) == :wrong_world(2, 0)
  expect fate_among([3.0, 3.5, 2.0, 3.2], 2.0) == :adrift(0)
  expect fate_among([4.9, 9.0], 9.0) == :wrong_world(0, 0)
  expect fate_among([5.1, 9.0], 9.0) == :adrift(0)
}

test "they're adrift in the week that they came nearest" {
  expect fate_among([4.0], 4.0, alarm_year: 1) == :adrift(55)
}

test "if the route ends before their alarm, they never wake" {
  expect fate_among([1.1], 1.1, alarm_year: 3) == :never_woke
}

test "of two wrong worlds that tie, it's the first, and one that ties with their own isn't wrong" {
  expect fate_among([3.5, 2.0, 2.0], 3.5) == :wrong_world(1, 0)
  expect fate_among([3.5, 3.5], 3.5) == :adrift(0)
}

test "with no worlds to see, someone who woke is adrift" {
  expect fate_among([], 3.5) == :adrift(0)
}
