// The voyages, plans and measures that the tests share.
import ./plan { Correction, Launch, Plan }
import ./route { Route, Ship }
import ./system { Orbit, System, sun_mass }
import ./timetable { Sailing }
import ./voyage { Voyage }

pub const night_mail = Sailing.night_mail.voyage()

// This wins The Night Mail, but only with its correction, which is on 15 Apr 2303.
pub const nudged_winner = Plan {
  launch: Launch { week: 99, heading: -297, speed: 500 },
  correction: Correction { week: 110, heading: 0, speed: 17 },
}

// The Night Mail's opening aim, that plan without its correction, and the recorded flight.
pub const opening_aim = Plan { launch: Launch { week: 96, heading: 0, speed: 400 } }
pub const unnudged = Plan { launch: nudged_winner.launch }
pub const recorded_winner = Plan { launch: Launch { week: 99, heading: -297, speed: 519 } }

// On The Night Mail, this ship is towed in week 144, just as Aunt Ottilie wakes.
pub const at_the_sun = Launch { week: 104, heading: 1800, speed: 900 }

// On The Long Lie-In, this misses only Brother Anselm, whose bead is in August 2322. He's awake
// until the end of 2323.
pub const near_miss = Launch { week: 85, heading: 84, speed: 421 }

// How many passengers would leave at their own worlds.
pub fn served_on(voyage: Voyage, route: Route) -> Size {
  voyage.passengers.count(passenger => passenger.leaving_week(route) is not none)
}

pub const no_worlds = System { dock: Orbit { radius: 4.0, phase: 0.0 }, worlds: [] }

// With only the sun's pull, this stays the same.
pub fn energy(ship: Ship) -> F64 {
  ship.velocity.dot(ship.velocity) / 2.0 - sun_mass / ship.position.length()
}
