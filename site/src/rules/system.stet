// A sun, a dock and some worlds, and how they pull on a ship. Distances are in astronomical units
// (AU), and speeds are in AU a year.
import math { pi }
import ./calendar { Week, weeks_per_year }
import ./vector { Vector, polar }

// Our own sun's mass times the constant of gravity, so that an orbit of 1 AU takes a year.
pub const sun_mass = 4.0 * pi * pi

// A ship that comes any nearer than this is towed away before it melts.
pub const sun_radius = 0.8

pub const km_per_second = 1.0 / 4.7405

// A world's pull fades to nothing at this many times the radius of its ring.
const reach_in_rings = 1.8

// A circle, which is traveled counterclockwise. `phase` is the angle at week 0.
pub data Orbit { radius: F64, phase: F64 }

pub fn Orbit.speed(self) -> F64 { (sun_mass / @radius).sqrt() }

// Times are in weeks, and may fall between two of them.
pub fn Orbit.angle_at(self, time: F64) -> F64 {
  @phase + @speed() / @radius * time / F64(weeks_per_year)
}

pub fn Orbit.position_at(self, time: F64) -> Vector { polar(@radius, @angle_at(time)) }

pub fn Orbit.velocity_at(self, time: F64) -> Vector { polar(@speed(), @angle_at(time) + pi / 2.0) }

// The orbit that's at `position` at this time.
pub fn orbit_through(position: Vector, time: F64) -> Orbit {
  radius = position.length()
  Orbit { radius, phase: position.angle() - Orbit { radius, phase: 0.0 }.angle_at(time) }
}

// A ship makes a close pass of a world while it's no farther away than `ring`.
pub data World { orbit: Orbit, mass: F64, ring: F64 }

pub fn World.reach(self) -> F64 { @ring * reach_in_rings }

pub fn World.distance_to(self, position: Vector, week: Week) -> F64 {
  @orbit.position_at(F64(week)).distance_to(position)
}

// This is Newton's pull, softened in the middle and faded at the edge. With the real thing, a
// hair's difference at one world would decide all the others, and nobody could aim.
pub fn World.pull_on(self, position: Vector, time: F64) -> Vector {
  // Most worlds are ruled out by their orbit alone, which saves finding where they are.
  if (position.length() - @orbit.radius).abs() >= @reach() { return Vector {} }

  offset = @orbit.position_at(time) - position
  square = offset.dot(offset)
  fade = max(0.0, 1.0 - square / (@reach() * @reach()))
  softened = square + @ring * @ring
  offset * (@mass * fade * fade / (softened * softened.sqrt()))
}

// The dock is where the ship is flung from. It's too small to pull on anything.
pub data System { dock: Orbit, worlds: List<World> }

pub fn System.pull_on(self, position: Vector, time: F64) -> Vector {
  distance = position.length()
  var pull = position * (-sun_mass / (distance * distance * distance))
  for world in @worlds { pull += world.pull_on(position, time) }
  pull
}
