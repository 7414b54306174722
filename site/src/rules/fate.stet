// Where each passenger turns out to have woken.
import ./calendar { Week }
import ./passenger { Passenger }
import ./route { Route }
import ./system { World }

// A world that's this many AU away can still be made out from a porthole.
const sight_distance = 4.0

// Only a passenger who's `delivered` has left the ship. `world` is a position in the system's list.
pub type Fate =
  | delivered(week: Week)
  | wrong_world(world: Size, week: Week)
  | adrift(week: Week)
  | never_woke

// The wrong world is the one that came nearest in their waking years, if that wasn't their own and
// it was in sight.
pub fn fate_of(passenger: Passenger, route: Route, worlds: [World]) -> Fate {
  claim (result is :delivered(_)) == (passenger.leaving_week(route) is not none)
  claim if result is :delivered(week) { passenger.may_leave(route, week) }

  if passenger.leaving_week(route) is some(week) { return :delivered(week) }
  best_try = passenger.approach_to(route, passenger.world) else return :never_woke

  var fate = Fate.adrift(best_try.week), nearest = min(best_try.distance, sight_distance)
  for index, world in worlds {
    approach = passenger.approach_to(route, world) else continue
    if approach.distance < nearest {
      (fate, nearest) = (Fate.wrong_world(index, approach.week), approach.distance)
    }
  }

  fate
}
