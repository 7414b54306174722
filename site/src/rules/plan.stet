// All that the player chooses. It's in whole numbers, so the figures on the screen are the whole
// plan, and anyone who copies them flies the same route.
import json { Json }
import ./calendar { Week, weeks_per_year }
import ./system { km_per_second }
import ./vector { Vector, polar }

pub const last_launch_week = 3 * weeks_per_year - 1
pub const half_turn = 1800
pub const slowest_launch = 100
pub const fastest_launch = 900
pub const largest_correction = 150

pub type LaunchWeek = Int where 0 <= it <= last_launch_week

// Tenths of a degree to the right of the way that the ship is already going.
pub type Heading = Int where -half_turn <= it <= half_turn

// Both are in hundredths of a km/s.
pub type LaunchSpeed = Int where slowest_launch <= it <= fastest_launch
pub type CorrectionSpeed = Int where 0 <= it <= largest_correction

pub data Launch { week: LaunchWeek, heading: Heading, speed: LaunchSpeed }
pub data Correction { week: Week, heading: Heading, speed: CorrectionSpeed }

// There's room for one correction, so no plan can have two.
pub data Plan { launch: Launch, correction: Correction? = none }

pub Launch is Json
pub Correction is Json
pub Plan is Json

pub fn Plan.is_corrected_by(self, week: Week) -> Bool {
  @correction is some(correction) and correction.week <= week
}

// A trip takes such a plan just as it is.
pub type FlyablePlan = Plan where not it.is_corrected_by(it.launch.week)

// The launch has to come before the correction, even one with no speed.
pub fn Plan.latest_launch(self) -> LaunchWeek {
  require not @is_corrected_by(@launch.week)
  claim every week: LaunchWeek {
    (week <= result) == if @correction is some(correction) { week < correction.week }
  }

  correction = @correction else return last_launch_week
  min(correction.week - 1, last_launch_week)
}

// The same direction, after any whole turns have been taken off.
pub fn heading_of(tenths: Int) -> Heading {
  if -half_turn <= tenths <= half_turn { return tenths }
  turned = tenths.floor_mod(2 * half_turn)
  if turned > half_turn { turned - 2 * half_turn } else { turned }
}

// What a launch or a correction adds to the velocity of a ship that's going at `velocity`.
pub fn push(velocity: Vector, heading: Heading, speed: Int) -> Vector {
  // It's just as hard as the dial says. The prover can't follow sines and cosines.
  tested claim if 0 <= speed <= fastest_launch and not velocity.angle().is_nan() {
    (result.length() * 474.05).is_near(F64(speed), 1e-9)
  }

  polar(F64(speed) / 100.0 * km_per_second, velocity.angle() - (F64(heading) / 10.0).to_radians())
}

expect heading_of(1800) == 1800 and heading_of(-1800) == -1800
expect heading_of(1801) == -1799 and heading_of(-1801) == 1799 and heading_of(7205) == 5
expect push(Vector { y: 3.0 }, 900, 474).distance_to(Vector { x: 1.0 }) < 0.001
