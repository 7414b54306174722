import ./plan { Correction, Launch }
import ./samples { energy, no_worlds }
import ./system { Orbit, World, km_per_second, orbit_through, sun_mass }

fn straight_ahead(speed: plan.LaunchSpeed) -> Plan {
  Plan { launch: Launch { week: 0, heading: 0, speed } }
}

test "the ship rides with the dock until its launch" {
  route = fly(no_worlds, Plan { launch: Launch { week: 96, heading: 900, speed: 500 } }, 200)
  expect route.ships[96].position.distance_to(Vector { y: 4.0 }) < 1e-9
  expect (route.ships[97].position.length() - 4.0).is_near(5.0 * km_per_second / 48.0, 0.001)
}

// By the vis-viva equation, going from 4 AU out to 8 takes 2.30 km/s, and half of 6^1.5 years.
test "with no worlds, the ship follows Kepler's ellipse" {
  route = fly(no_worlds, straight_ahead(230), 800)
  expect route.ships[353].position.distance_to(Vector { x: -8.0 }) < 0.03
  expect route.ships.all(ship => ship.position.length() < 8.0)
  expect energy(route.ships[800]).is_near(energy(route.ships[1]), 1e-4)
}

// The ship's gain in energy as it climbs across the orbit of a world that's `lead` radians ahead.
fn gain_from_world(lead: F64) -> F64 {
  alone = fly(no_worlds, straight_ahead(230), 600)
  crossing = orbit_through(alone.ships[130].position, 130.0)
  world = World { orbit: Orbit { ..crossing, phase: crossing.phase + lead }, mass: 0.5, ring: 0.5 }
  route = fly(System { ..no_worlds, worlds: [world] }, straight_ahead(230), 600)
  energy(route.ships[600]) - energy(alone.ships[600])
}

test "passing behind a world adds speed, and passing in front of it steals some" {
  expect gain_from_world(0.07) > 0.1
  expect gain_from_world(-0.07) < -0.1
}

test "a correction adds its speed once, in its own week" {
  plan = straight_ahead(230)
  before = fly(no_worlds, plan, 400)
  after = fly(
    no_worlds,
    Plan { ..plan, correction: Correction { week: 100, heading: 0, speed: 80 } },
    400,
  )
  expect after.ships[..=100] == before.ships[..=100]

  gain = after.ships[101].velocity.length() - before.ships[101].velocity.length()
  expect (gain / km_per_second).is_near(0.8, 0.002)
  expect energy(after.ships[400]).is_near(energy(after.ships[101]), 1e-4)
}

// In a week, the ship moves by the average of its first and last velocities. So the first, which
// has any push in it, can be worked out from the route alone.
test "after the launch, the only push is the correction's, as hard as its dial says" (
  launch: Launch,
  delay: u8,
  heading: Heading,
  speed: plan.CorrectionSpeed,
) {
  correction = Correction { week: launch.week + 1 + delay, heading, speed }
  ships = fly(no_worlds, Plan { launch, correction }, 420).ships
  for week in launch.week + 1..ships.size - 1 {
    (from, to) = (ships[week], ships[week + 1])
    at_start = (to.position - from.position) * 96.0 - to.velocity
    felt = at_start.distance_to(from.velocity) * 474.05
    expect felt.is_near(if week == correction.week { F64(speed) } else { 0.0 }, 1e-6)
  }
}

test "a route ends where it comes too near the sun" {
  route = fly(no_worlds, Plan { launch: Launch { week: 0, heading: 1800, speed: 900 } }, 800)
  expect route.ends_in_sun() and route.last_week() < 96
  expect route.ships.count(ship => ship.is_in_sun()) == 1
  expect not fly(no_worlds, straight_ahead(230), 800).ends_in_sun()
}

test "too near the sun means within 0.8 AU" {
  expect Ship { position: Vector { y: 0.799 }, velocity: Vector {} }.is_in_sun()
  expect not Ship { position: Vector { x: -0.8 }, velocity: Vector {} }.is_in_sun()
}

test "between two weeks, the ship is between two places" {
  route = fly(no_worlds, straight_ahead(230), 10)
  middle = (route.ships[3].position + route.ships[4].position) / 2.0
  expect route.ship_at(3.5).position.distance_to(middle) < 1e-12
  expect route.ship_at(99.0) == route.ships[10]
}
