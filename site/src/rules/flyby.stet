// The close passes on a route, and what each did to the ship's speed.
import ./calendar { Week, weeks_per_year }
import ./passenger { is_close_pass }
import ./route { Route }
import ./system { System, World, km_per_second }

// One unbroken stay in a world's ring, which begins in the week `entered`. `world` is a position in
// the system's list, and `week` is when the ship was nearest to it. `gain` is the speed that the
// world's own pull added, in km/s, which is negative if it stole some.
pub data Flyby { world: Size, entered: Week, week: Week, distance: F64, gain: F64 }

// They're in the order that they happen.
pub fn flybys(system: System, route: Route) -> List<Flyby> {
  claim every flyby in result {
    flyby.world < system.worlds.size
      and is_close_pass(route, system.worlds[flyby.world], flyby.week)
  }

  // No close pass is left out.
  claim every index, world in system.worlds {
    every week: Week {
      if is_close_pass(route, world, week) {
        any flyby in result {
          flyby.world == index and is_one_pass(route, world, week, flyby.week)
        }
      }
    }
  }

  var found = List<Flyby>()
  for index, world in system.worlds { found.append(flybys_past(route, world, index)) }
  found.sorted_by(flyby => flyby.week)
}

// The ship is in the world's ring in both weeks, and in all those between.
pub spec fn is_one_pass(route: Route, world: World, a: Week, b: Week) -> Bool {
  every week: Week {
    if min(a, b) <= week <= max(a, b) { is_close_pass(route, world, week) }
  }
}

// Each week in the ring, up to `until`, is in the same pass as one of the flybys.
spec fn covers(found: [Flyby], route: Route, world: World, until: Int) -> Bool {
  every week: Week {
    if week < until and is_close_pass(route, world, week) {
      any flyby in found { is_one_pass(route, world, week, flyby.week) }
    }
  }
}

fn flybys_past(route: Route, world: World, index: Size) -> List<Flyby> {
  claim every flyby in result {
    flyby.world == index and is_close_pass(route, world, flyby.week)
  }

  claim covers(result, route, world, route.ships.size)

  var found = List<Flyby>(), was_in_ring = false
  for week in 0..=route.last_week() {
    invariant every flyby in found {
      flyby.world == index and is_close_pass(route, world, flyby.week)
    }

    invariant was_in_ring == (week > 0 and is_close_pass(route, world, week - 1))
    invariant if was_in_ring {
      found.size > 0 and is_one_pass(route, world, found[found.size - 1].week, week - 1)
    }

    invariant covers(found, route, world, week)

    is_in_ring = is_close_pass(route, world, week)
    if is_in_ring {
      distance = world.distance_to(route.ships[week].position, week)
      if not was_in_ring {
        gain = gain_of_pass(route, world, week)
        found.push(Flyby { world: index, entered: week, week, distance, gain })
      }

      edit flyby = found[found.size - 1]
      if distance < flyby.distance { (flyby.week, flyby.distance) = (week, distance) }
    }

    was_in_ring = is_in_ring
  }

  found
}

// The pull counts on the way in and on the way out, as well as inside the ring.
fn gain_of_pass(route: Route, world: World, entered: Week) -> F64 {
  var last_in_ring = entered
  while last_in_ring < route.last_week() and is_close_pass(route, world, last_in_ring + 1) {
    last_in_ring += 1
  }

  var gain = 0.0
  for week in end_of_pull(route, world, entered, -1)..end_of_pull(route, world, last_in_ring, 1) {
    ship = route.ships[week]
    forward_pull =
      world.pull_on(ship.position, F64(week)).dot(ship.velocity) / ship.velocity.length()
    gain += forward_pull / F64(weeks_per_year) / km_per_second
  }

  gain
}

// Goes back or on in time from the edge of the ring, to the first week that's out of the world's
// reach. If the ship is in the ring again before that, the two passes meet where it's farthest.
fn end_of_pull(route: Route, world: World, edge: Week, step: Int) -> Week {
  var end = edge, farthest = 0.0, week = edge + step
  while 0 <= week <= route.last_week() and farthest < world.reach() {
    distance = world.distance_to(route.ships[week].position, week)
    if distance <= world.ring { return end }
    if distance > farthest { (end, farthest) = (week, distance) }
    week += step
  }

  week - step
}
