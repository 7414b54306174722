// The flight calculation. There's no other: the preview, the flight and the recorded flight that
// sets the alarms all come from `fly`.
import ./calendar { Week, weeks_per_year }
import ./plan { Heading, Plan, push }
import ./system { System, sun_radius }
import ./vector { Vector }

const years_per_week = 1.0 / F64(weeks_per_year)

pub data Ship { position: Vector, velocity: Vector }

pub fn Ship.is_in_sun(self) -> Bool { @position.length() < sun_radius }

// Where the ship is at the start of each week, beginning with week 0 in the dock.
pub type Route { pub readonly ships: List<Ship> }
  claim 1 <= @ships.size <= 100 * weeks_per_year + 1

pub fn Route.last_week(self) -> Week {
  claim result + 1 == @ships.size

  @ships.size - 1
}

pub fn Route.ends_in_sun(self) -> Bool { @ships[@last_week()].is_in_sun() }

// The ship at any time, which may fall between two weeks. After the end, it stays where it ended.
pub fn Route.ship_at(self, time: F64) -> Ship {
  week = time.floor().to_int_clamped(0, @last_week())
  (from, to) = (@ships[week], @ships[min(week + 1, @last_week())])
  share = time - F64(week)
  Ship {
    position: from.position.toward(to.position, share),
    velocity: from.velocity.toward(to.velocity, share),
  }
}

// Flies until `last_week`, or until the ship comes too near the sun.
pub fn fly(system: System, plan: Plan, last_week: Week) -> Route {
  claim follows(result.ships, system, plan)

  // The ship has no engine. Once it's away, only the correction's week has anything but gravity.
  claim every week in plan.launch.week + 1..result.last_week() {
    plan.correction?.week == some(week)
      or identical(result.ships[week + 1], coast(system, result.ships[week], week))
  }

  claim result.last_week() <= last_week
  claim result.last_week() == last_week or result.ends_in_sun()

  var ships: List<Ship> = [docked(system, 0)]
  for week in 0..last_week {
    invariant ships.size == week + 1 and follows(ships, system, plan)

    if ships[week].is_in_sun() { break }
    ships.push(week_later(system, plan, ships[week], week))
  }

  Route { ships }
}

fn docked(system: System, week: Int) -> Ship {
  Ship {
    position: system.dock.position_at(F64(week)),
    velocity: system.dock.velocity_at(F64(week)),
  }
}

fn week_later(system: System, plan: Plan, ship: Ship, week: Int) -> Ship {
  if week < plan.launch.week { return docked(system, week + 1) }

  var velocity = ship.velocity
  if week == plan.launch.week {
    velocity += push(velocity, plan.launch.heading, plan.launch.speed)
  }

  if plan.correction is some(correction) and week == correction.week and correction.speed > 0 {
    velocity += push(velocity, correction.heading, correction.speed)
  }

  coast(system, Ship { position: ship.position, velocity }, week)
}

// One week with nothing but gravity. Taking the pull at the middle of the week (the leapfrog
// method) keeps an orbit from gaining or losing energy as the years go by.
pub fn coast(system: System, ship: Ship, week: Int) -> Ship {
  middle = ship.position + ship.velocity * (years_per_week / 2.0)
  velocity = ship.velocity + system.pull_on(middle, F64(week) + 0.5) * years_per_week
  Ship { position: middle + velocity * (years_per_week / 2.0), velocity }
}

// The ships begin in the dock, and each comes from the one before it.
spec fn follows(ships: [Ship], system: System, plan: Plan) -> Bool {
  ships.size >= 1 and identical(ships[0], docked(system, 0)) and every week in 0..ships.size - 1 {
    not ships[week].is_in_sun()
      and identical(ships[week + 1], as_planned(system, plan, ships[week], week))
  }
}

// What the dials promise for one week. This is kept apart from `week_later`, which it checks.
spec fn as_planned(system: System, plan: Plan, ship: Ship, week: Int) -> Ship {
  launch = plan.launch
  flung = if week == launch.week { pushed(ship, launch.heading, launch.speed) } else { ship }
  nudged = match plan.correction {
    some(nudge) if nudge.week == week and nudge.speed != 0 =>
      pushed(flung, nudge.heading, nudge.speed)
    else => flung
  }

  if week < launch.week { docked(system, week + 1) } else { coast(system, nudged, week) }
}

spec fn pushed(ship: Ship, heading: Heading, speed: Int) -> Ship {
  Ship { ..ship, velocity: ship.velocity + push(ship.velocity, heading, speed) }
}

// Both routes last until `today`, and are the same up to then.
pub spec fn share_past(a: Route, b: Route, today: Week) -> Bool {
  today <= a.last_week()
    and today <= b.last_week()
    and every week in 0..=today { identical(a.ships[week], b.ships[week]) }
}

// Changing a correction that's still to come doesn't change what has happened.
pub proof fn keeps_past(system: System, before: Plan, after: Plan, last_week: Week, today: Week) {
  require before.launch == after.launch
  require not before.is_corrected_by(today), not after.is_corrected_by(today)
  require today <= fly(system, before, last_week).last_week()
  decreases today
  claim share_past(fly(system, before, last_week), fly(system, after, last_week), today)

  if today > 0 { keeps_past(system, before, after, last_week, today - 1) }
}

// A correction with no speed makes no difference to the flight.
pub proof fn ignores_idle_correction(system: System, plan: Plan, last_week: Week) {
  require plan.correction is some(correction) and correction.speed == 0
  claim identical(
    fly(system, plan, last_week),
    fly(system, Plan { launch: plan.launch }, last_week),
  )
}
