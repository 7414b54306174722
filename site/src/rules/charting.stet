// Invents voyages. Few flights through a given system pass five worlds, so this works the other way
// round: it flings a ship, and puts each world in its way as it goes.
import math { tau }
import random { Rng }
import ./calendar { Week, weeks_per_year }
import ./flyby { flybys }
import ./passenger { WakingYears }
import ./plan { Launch, Plan }
import ./route { Route, fly }
import ./system { Orbit, System, World, orbit_through }
import ./voyage { Voyage, passenger_count }

// The recorded flight stays between these distances from the sun.
const nearest_to_sun = 1.8
const farthest_from_sun = 11.2

// In weeks. The first world is at least this long after the launch.
const shortest_first_leg = 60

// In weeks. Each stop is at least this long after the one before, on top of the waking years.
const rest_between_stops = 24

const dock_radius = 2.6
const orbit_radii: List<F64> = [4.0, 5.5, 7.0, 8.5, 10.0]

pub table Level | label: Str | ring: F64 | mass: F64 | waking_years: WakingYears {
  gentle        | "Gentle"   | 0.95      | 1.2       | 3
  brisk         | "Brisk"    | 0.8       | 1.1       | 2
  wild          | "Wild"     | 0.65      | 1.1       | 2
}

// The same seed always gives the same voyage, and most give none. Any change to the numbers in this
// file changes the voyages, so the timetable would need new seeds.
pub fn chart(level: Level, seed: Int) -> Voyage? {
  var rng = random.new(seed)
  launch = random_launch(edit rng)
  var system = System { dock: Orbit { radius: dock_radius, phase: rng.float() * tau }, worlds: [] }
  var last_stop: Week = 0
  for _ in 0..passenger_count {
    earliest = max(
      last_stop + level.waking_years * weeks_per_year + rest_between_stops,
      launch.week + shortest_first_leg,
    )
    route = fly(system, Plan { launch }, earliest + 3 * weeks_per_year)
    (week, radius) = try rng.choice(free_crossings(system, route, earliest, level))
    system.worlds.push(world_beside(route, week, radius, level, edit rng))
    last_stop = week
  }

  voyage = try Voyage.record(system, launch, level.waking_years)
  if is_worth_flying(voyage) { voyage } else { none }
}

// It's well inside the range of each dial, and fast enough to reach the middle orbits.
fn random_launch(edit rng: Rng) -> Launch {
  Launch { week: 24 + rng.below(96), heading: rng.below(901) - 450, speed: 380 + rng.below(220) }
}

// The weeks from `earliest` on in which the ship is near an orbit that has no world yet, each with
// that orbit's radius.
fn free_crossings(system: System, route: Route, earliest: Int, level: Level) -> List<(Week, F64)> {
  free = orbit_radii.filter(radius => system.worlds.all(world => world.orbit.radius != radius))
  var crossings = List<(Week, F64)>()
  for week in earliest..route.last_week() {
    distance = route.ships[week].position.length()
    for radius in free {
      if (distance - radius).abs() < level.ring * 0.4 { crossings.push((week, radius)) }
    }
  }

  crossings
}

// A world that's a little ahead of the ship in that week, or a little behind.
fn world_beside(route: Route, week: Week, radius: F64, level: Level, edit rng: Rng) -> World {
  position = route.ships[week].position
  level_with_ship = orbit_through(position * (radius / position.length()), F64(week))
  lead = level.ring * (0.5 + 0.5 * rng.float()) * if rng.chance(0.5) { 1.0 } else { -1.0 }
  World {
    orbit: Orbit { radius, phase: level_with_ship.phase + lead / radius },
    mass: level.mass * (0.7 + 0.6 * rng.float()),
    ring: level.ring,
  }
}

// The recorded flight stays on the chart, and goes well inside each ring without hitting the world.
fn is_worth_flying(voyage: Voyage) -> Bool {
  route = voyage.route_of(Plan { launch: voyage.recorded })
  passes = flybys(voyage.system, route)
  route.ships.all(ship => nearest_to_sun < ship.position.length() < farthest_from_sun)
    and passes.size == passenger_count
    and passes.all(pass => 0.3 < pass.distance / voyage.system.worlds[pass.world].ring < 0.8)
}
