// Where each passenger turns out to have woken.
import ./calendar { Week }
import ./passenger { Passenger, gap }
import ./route { Route }
import ./system { World }

// A world that's this many AU away can still be made out from a porthole.
const sight_distance = 4.0

// Only a passenger who's `delivered` has left the ship. `world` is a position in the system's list.
pub type Fate =
  | delivered(week: Week)
  | wrong_world(world: Size, week: Week)
  | adrift(week: Week)
  | never_woke

// The wrong world is the one that came nearest in their waking years, if that wasn't their own and
// it was in sight.
pub fn fate_of(passenger: Passenger, route: Route, worlds: [World]) -> Fate {
  claim (result is :delivered(_)) == (passenger.leaving_week(route) is not none)
  claim if result is :delivered(week) { passenger.may_leave(route, week) }
  claim if result is :delivered(week) { passenger.leaving_week(route) == some(week) }
  claim (result is :never_woke) == not passenger.wakes_on(route)

  // Every date is one on which they were awake and the trip hadn't ended.
  claim if result is :delivered(week) | :wrong_world(_, week) | :adrift(week) {
    passenger.is_awake(week) and week <= route.last_week()
  }

  // A wrong world is never their own. It came within 4 AU, and nearer than their own ever did, and
  // no other came nearer.
  claim if result is :wrong_world(index, week) {
    index < worlds.size
      and not identical(worlds[index], passenger.world)
      and gap(route, worlds[index], week) < 4.0
      and not comes_within(gap(route, worlds[index], week), passenger, route, passenger.world)
      and every world in worlds {
        not comes_under(gap(route, worlds[index], week), passenger, route, world)
      }
  }

  // They're adrift only if no wrong world was in sight, and in the week that their own was nearest.
  claim if result is :adrift(week) {
    own = gap(route, passenger.world, week)
    not comes_under(own, passenger, route, passenger.world)
      and every world in worlds { not comes_under(min(own, 4.0), passenger, route, world) }
  }

  if passenger.leaving_week(route) is some(week) { return :delivered(week) }
  best_try = passenger.approach_to(route, passenger.world) else return :never_woke

  var fate = Fate.adrift(best_try.week), nearest = min(best_try.distance, sight_distance)
  for index, world in worlds {
    invariant every seen in worlds[..index] { not comes_under(nearest, passenger, route, seen) }
    invariant match fate {
      :wrong_world(other, week) => other < index
        and passenger.is_awake(week)
        and week <= route.last_week()
        and identical(nearest, gap(route, worlds[other], week))
        and nearest < best_try.distance
        and nearest < sight_distance
      else => fate == :adrift(best_try.week)
        and identical(nearest, min(best_try.distance, sight_distance))
    }

    approach = passenger.approach_to(route, world) else continue
    if approach.distance < nearest {
      (fate, nearest) = (Fate.wrong_world(index, approach.week), approach.distance)
    }
  }

  fate
}

// Whether the world is ever less than this far away while the passenger is awake.
spec fn comes_under(distance: F64, passenger: Passenger, route: Route, world: World) -> Bool {
  any week in 0..route.ships.size {
    passenger.is_awake(week) and gap(route, world, week) < distance
  }
}

// The same, but a tie counts too.
spec fn comes_within(distance: F64, passenger: Passenger, route: Route, world: World) -> Bool {
  any week in 0..route.ships.size {
    passenger.is_awake(week) and gap(route, world, week) <= distance
  }
}
