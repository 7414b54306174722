import ../rules/logbook { logbook }
import ../rules/plan { Launch, Plan }
import ../rules/samples { at_the_sun, night_mail }

// They part at 4 km/s, which is 0.070 AU in four weeks.
test "a piano that nudges the ship ahead falls behind it" {
  correction = Correction { week: 500, heading: 0, speed: 100 }
  trip = Trip(night_mail, Plan { launch: night_mail.recorded, correction })
  expect thrown_position(trip, 499.5) is none

  ship = trip.route.ships[504]
  piano = thrown_position(trip, 504.0) else panic("it has been thrown")
  expect (piano - ship.position).dot(ship.velocity / ship.velocity.length()).is_near(-0.070, 0.001)
}

// The ship is towed in week 144.
test "a piano is drawn overboard just when the logbook tells of it" {
  correction = Correction { week: each(140..150), heading: 0, speed: 1 }
  trip = Trip(night_mail, Plan { launch: at_the_sun, correction })
  expect (thrown_position(trip, F64(correction.week)) is not none)
    == logbook(trip).any(entry => entry.event is :corrected)
}
