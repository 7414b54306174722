import ./flyby { flybys }
import ./plan { Plan }
import ./route { fly }
import ./system { System }

fn served(voyage: Voyage, launch: Launch) -> Size {
  voyage.served_by(voyage.route_of(Plan { launch }))
}

test "every sailing is won by its recorded launch, and not by its opening one" {
  voyage = each(Sailing.all).voyage()
  expect served(voyage, voyage.recorded) == 5
  expect served(voyage, opening_launch(voyage)) <= 2
}

test "the five alarms are in five years, and each is set around a recorded flyby" {
  voyage = each(Sailing.all).voyage()
  expect Set.of(voyage.passengers.map(passenger => passenger.alarm_year)).size == 5
  for flyby in flybys(voyage.system, voyage.route_of(Plan { launch: voyage.recorded })) {
    passenger = voyage.passengers[flyby.world]
    expect passenger.wakes() + 24 <= flyby.week <= passenger.sleeps() - 24
  }
}

test "every recorded flyby changes the ship's speed, and the flight fails without them" {
  voyage = each(Sailing.all).voyage()
  plan = Plan { launch: voyage.recorded }
  expect flybys(voyage.system, voyage.route_of(plan)).all(flyby => flyby.gain.abs() >= 0.3)
  expect voyage.served_by(fly(System { ..voyage.system, worlds: [] }, plan, voyage.last_week)) <= 2
}

test "a launch that's a tenth of a degree off still wins" {
  voyage = each(Sailing.all).voyage()
  expect served(voyage, Launch {
    ..voyage.recorded,
    heading: voyage.recorded.heading + each(-1, 1),
  }) == 5
}

test "the sailings follow each other" {
  expect Sailing.night_mail.next() == Sailing.forty_winks and Sailing.rude_awakening.next() is none
}
