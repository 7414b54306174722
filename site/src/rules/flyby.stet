// The close passes on a route, and what each did to the ship's speed.
import ./calendar { Week, weeks_per_year }
import ./passenger { gap, is_close_pass }
import ./route { Route }
import ./system { System, World, km_per_second }

// `world` is a position in the system's list, and `week` is when the ship was nearest to it. `gain`
// is the speed that the world's own pull added, in km/s, which is negative if it stole some.
pub data Flyby { world: Size, week: Week, distance: F64, gain: F64 }

// They're in the order that they happen.
pub fn flybys(system: System, route: Route) -> List<Flyby> {
  claim every flyby in result {
    flyby.world < system.worlds.size
      and is_close_pass(route, system.worlds[flyby.world], flyby.week)
  }

  // No close pass is left out.
  claim every index, world in system.worlds {
    every week: Week {
      if is_close_pass(route, world, week) {
        any flyby in result { flyby.world == index and is_one_pass(route, world, week, flyby.week) }
      }
    }
  }

  var found = List<Flyby>()
  for index, world in system.worlds {
    found.append(visits(route, world, index).filter(visit => visit.distance <= world.ring))
  }

  found.sorted_by(flyby => flyby.week)
}

// The ship is in the world's ring in both weeks, and in all those between.
pub spec fn is_one_pass(route: Route, world: World, a: Week, b: Week) -> Bool {
  every week: Week { if min(a, b) <= week <= max(a, b) { is_close_pass(route, world, week) } }
}

// Each stay within reach of the world's pull, however distant.
fn visits(route: Route, world: World, index: Size) -> List<Flyby> {
  claim every visit in result {
    visit.world == index
      and visit.week <= route.last_week()
      and identical(visit.distance, gap(route, world, visit.week))
  }

  var found = List<Flyby>(), was_in_reach = false
  for week in 0..=route.last_week() {
    ship = route.ships[week]
    distance = world.distance_to(ship.position, week)
    is_in_reach = distance < world.reach()
    if is_in_reach {
      if not was_in_reach {
        found.push(Flyby { world: index, week, distance, gain: 0.0 })
      }

      edit visit = found[found.size - 1]
      if distance < visit.distance { (visit.week, visit.distance) = (week, distance) }
      forward_pull =
        world.pull_on(ship.position, F64(week)).dot(ship.velocity) / ship.velocity.length()
      visit.gain += forward_pull / F64(weeks_per_year) / km_per_second
    }

    was_in_reach = is_in_reach
  }

  found
}
