import ./flyby { flybys }
import ./plan { Plan, push }
import ./route { fly }
import ./system { System }
import ./vector { Vector }

fn served(voyage: Voyage, launch: Launch) -> Size {
  voyage.served_by(voyage.route_of(Plan { launch }))
}

test "every sailing is won by its recorded launch, and not by its opening one" {
  voyage = each(Sailing.all).voyage()
  expect served(voyage, voyage.recorded) == 5
  expect served(voyage, opening_launch(voyage)) <= 2
}

test "the five alarms are in five years, and each is set around a recorded flyby" {
  voyage = each(Sailing.all).voyage()
  expect Set.of(voyage.passengers.map(passenger => passenger.alarm_year)).size == 5
  for flyby in flybys(voyage.system, voyage.route_of(Plan { launch: voyage.recorded })) {
    passenger = voyage.passengers[flyby.world]
    expect passenger.wakes() + 24 <= flyby.week <= passenger.sleeps() - 24
  }
}

test "every recorded flyby changes the ship's speed, and the flight fails without them" {
  voyage = each(Sailing.all).voyage()
  plan = Plan { launch: voyage.recorded }
  expect flybys(voyage.system, voyage.route_of(plan)).all(flyby => flyby.gain.abs() >= 0.3)
  expect voyage.served_by(fly(System { ..voyage.system, worlds: [] }, plan, voyage.last_week)) <= 2
}

test "a launch that's a tenth of a degree off still wins" {
  voyage = each(Sailing.all).voyage()
  expect served(voyage, Launch {
    ..voyage.recorded,
    heading: voyage.recorded.heading + each(-1, 1),
  }) == 5
}

test "the sailings follow each other" {
  expect Sailing.night_mail.next() == Sailing.forty_winks and Sailing.rude_awakening.next() is none
}

// The ship's place in each week from its launch on, by the Runge-Kutta method with four steps a
// week.
fn careful_flight(system: System, launch: Launch, last_week: Int) -> List<Vector> {
  (weeks, years) = (0.25, 0.25 / 48.0)
  var position = system.dock.position_at(F64(launch.week))
  var velocity = system.dock.velocity_at(F64(launch.week))
  velocity += push(velocity, launch.heading, launch.speed)
  var places = List<Vector>()
  for step in launch.week * 4..=last_week * 4 {
    if step % 4 == 0 { places.push(position) }
    time = F64(step) * weeks
    first = system.pull_on(position, time)
    middle = system.pull_on(
      position + velocity * (years / 2.0) + first * (years * years / 8.0),
      time + weeks / 2.0,
    )
    last =
      system.pull_on(position + velocity * years + middle * (years * years / 2.0), time + weeks)
    position += velocity * years + (first + middle * 2.0) * (years * years / 6.0)
    velocity += (first + middle * 4.0 + last) * (years / 6.0)
  }

  places
}

test "a slower and more exact method flies the same route" {
  voyage = each(Sailing.all).voyage()
  route = voyage.route_of(Plan { launch: voyage.recorded })
  for offset, place in careful_flight(voyage.system, voyage.recorded, voyage.last_week) {
    expect route.ships[voyage.recorded.week + offset].position.distance_to(place) < 0.1
  }
}
