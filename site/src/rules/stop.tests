import ./plan { Launch, Plan }
import ./samples { night_mail, opening_aim }
import ./system { Orbit, World }

test "a miss is measured from the ring, and rounded up" {
  world = World { orbit: Orbit { radius: 4.0, phase: 0.0 }, mass: 1.0, ring: 0.5 }
  passenger = Passenger { world, alarm_year: 0, waking_years: 1 }
  stop = Stop { passenger, leaves: none, nearest: Approach { week: 9, distance: 0.501 } }
  expect stop.miss() == 0.01
}

// The chart draws the nearest approach, so it has to agree with who leaves.
test "a stop is served just when its nearest approach is in the ring" (launch: Launch) {
  for stop in stops_on(night_mail.route_of(Plan { launch }), night_mail.passengers) {
    distance = stop.nearest?.distance else F64.infinity()
    expect stop.is_served() == (distance <= stop.passenger.world.ring)
  }
}

test "a passenger waits from their alarm until they leave, or else until they sleep" {
  passenger = night_mail.passengers[0]
  missed = Stop { passenger, leaves: none, nearest: none }
  times = [143.9, 144.0, 199.9, 200.0, 287.9, 288.0]
  expect times.filter(time => missed.is_waiting_at(time)) == [144.0, 199.9, 200.0, 287.9]
  expect times.filter(time => Stop { ..missed, leaves: 200 }.is_waiting_at(time)) == [144.0, 199.9]
}

test "a miss is ahead until the week after its bead" {
  stops = stops_on(night_mail.route_of(opening_aim), night_mail.passengers)
  expect [96, 342, 343, 719, 720, 1199].map(week => first_miss_ahead(stops, Week(week)))
    == [some(1), some(1), some(2), some(2), some(3), none]
}
