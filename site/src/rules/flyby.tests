import ./plan { Launch, Plan }
import ./route { fly }
import ./samples { energy, no_worlds }
import ./system { Orbit, orbit_through }
import ./timetable { Sailing }

const outward = Plan { launch: Launch { week: 0, heading: 0, speed: 400 } }

// A small world that's `lead` radians ahead as the ship climbs across its orbit in `week`.
fn world_met(week: Week, lead: F64) -> World {
  crossing = orbit_through(fly(no_worlds, outward, 400).ships[week].position, F64(week))
  World { orbit: Orbit { ..crossing, phase: crossing.phase + lead }, mass: 0.05, ring: 0.3 }
}

fn flybys_among(worlds: List<World>) -> List<Flyby> {
  system = System { ..no_worlds, worlds }
  flybys(system, fly(system, outward, 400))
}

test "flybys are listed by date, each at its nearest week" {
  massless = [world_met(200, 0.0), world_met(100, 0.0)].map(world => World { ..world, mass: 0.0 })
  expect flybys_among(massless).map(flyby => (flyby.world, flyby.week)) == [(1, 100), (0, 200)]
}

test "a world that pulls from outside its ring makes no flyby" {
  world = world_met(100, 0.08)
  route = fly(System { ..no_worlds, worlds: [world] }, outward, 400)
  expect world.pull_on(route.ships[100].position, 100.0).length() > 0.0
  expect flybys_among([world]).is_empty()
}

// The check works the gain out in another way, from the energy that the ship has afterward.
test "the gain is the speed that the world added or stole" {
  lead = each(0.03, -0.03)
  world = world_met(100, lead)
  [flyby] = flybys_among([world]) else panic("there's one flyby")
  alone = fly(no_worlds, outward, 400)
  helped = fly(System { ..no_worlds, worlds: [world] }, outward, 400)
  added = energy(helped.ships[400]) - energy(alone.ships[400])
  expected = added / alone.ships[100].velocity.length() / km_per_second
  expect flyby.gain.is_near(expected, 0.01) and flyby.gain * lead.sign() > 0.1
}

test "two passes without a break in the world's pull share its speed, and count none twice" {
  voyage = Sailing.red_eye.voyage()
  route = voyage.route_of(Plan { launch: Launch { week: 36, heading: 397, speed: 502 } })
  world = voyage.system.worlds[1]
  [first, second] = flybys(voyage.system, route) else panic("there are two flybys")
  var whole = 0.0
  for week in 0..route.last_week() {
    ship = route.ships[week]
    pull = world.pull_on(ship.position, F64(week)) * 4.7405 / 48.0
    whole += pull.dot(ship.velocity) / ship.velocity.length()
  }

  expect (first.gain + second.gain).is_near(whole, 1e-9)
  expect min(first.gain.abs(), second.gain.abs()) > 0.1
}
