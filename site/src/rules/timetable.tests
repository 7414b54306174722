import ./flyby { flybys }
import ./plan { Correction, Plan, push }
import ./route { fly }
import ./samples { served_on }
import ./system { System }
import ./vector { Vector }

fn served_by_launch(voyage: Voyage, launch: Launch) -> Size {
  served_on(voyage, voyage.route_of(Plan { launch }))
}

test "every sailing is won by its recorded launch, and not by its opening one" {
  voyage = each(Sailing.all).voyage()
  expect served_by_launch(voyage, voyage.recorded) == 5
  expect served_by_launch(voyage, opening_launch(voyage)) <= 2
}

test "the five alarms are in five years, and each is set around a recorded flyby" {
  voyage = each(Sailing.all).voyage()
  expect Set.of(voyage.passengers.map(passenger => passenger.alarm_year)).size == 5
  for flyby in flybys(voyage.system, voyage.route_of(Plan { launch: voyage.recorded })) {
    passenger = voyage.passengers[flyby.world]
    expect passenger.wakes() + 24 <= flyby.week <= passenger.sleeps() - 24
  }
}

test "every recorded flyby changes the ship's speed, and the flight fails without them" {
  voyage = each(Sailing.all).voyage()
  plan = Plan { launch: voyage.recorded }
  expect flybys(voyage.system, voyage.route_of(plan)).all(flyby => flyby.gain.abs() >= 0.3)
  expect served_on(voyage, fly(System { ..voyage.system, worlds: [] }, plan, voyage.last_week)) <= 2
}

test "a launch that's a tenth of a degree off still wins" {
  voyage = each(Sailing.all).voyage()
  expect served_by_launch(voyage, Launch {
    ..voyage.recorded,
    heading: voyage.recorded.heading + each(-1, 1),
  }) == 5
}

test "the sailings follow each other" {
  expect Sailing.night_mail.next() == Sailing.forty_winks and Sailing.rude_awakening.next() is none
}

// The ship's place in each week from its launch on, by the Runge-Kutta method with four steps a
// week.
fn careful_flight(system: System, launch: Launch, last_week: Int) -> List<Vector> {
  (weeks, years) = (0.25, 0.25 / 48.0)
  var position = system.dock.position_at(F64(launch.week))
  var velocity = system.dock.velocity_at(F64(launch.week))
  velocity += push(velocity, launch.heading, launch.speed)
  var places = List<Vector>()
  for step in launch.week * 4..=last_week * 4 {
    if step % 4 == 0 { places.push(position) }
    time = F64(step) * weeks
    first = system.pull_on(position, time)
    middle = system.pull_on(
      position + velocity * (years / 2.0) + first * (years * years / 8.0),
      time + weeks / 2.0,
    )
    last =
      system.pull_on(position + velocity * years + middle * (years * years / 2.0), time + weeks)
    position += velocity * years + (first + middle * 2.0) * (years * years / 6.0)
    velocity += (first + middle * 4.0 + last) * (years / 6.0)
  }

  places
}

test "a slower and more exact method flies the same route" {
  voyage = each(Sailing.all).voyage()
  route = voyage.route_of(Plan { launch: voyage.recorded })
  for offset, place in careful_flight(voyage.system, voyage.recorded, voyage.last_week) {
    expect route.ships[voyage.recorded.week + offset].position.distance_to(place) < 0.1
  }
}

// Players' plans and best results are saved under these names, so each name has to stay the same
// voyage. If one of the next three tests fails, don't just paste in the new numbers. Undo the
// change, or give the changed voyage a new name.
fn published(name: Str) -> Voyage {
  (Sailing.from_name(name) else panic("there's no longer a voyage called {name}")).voyage()
}

// The recorded launch's week, heading and speed, the alarm years, and the waking years.
fn booking_of(name: Str) -> ((Int, Int, Int), List<Int>, Int) {
  voyage = published(name)
  Launch { week, heading, speed } = voyage.recorded
  alarms = voyage.passengers.map(passenger => Int(passenger.alarm_year))
  ((week, heading, speed), alarms, voyage.passengers[0].waking_years)
}

test booking_of {
  "night_mail"     => ((99, -297, 519), [3, 7, 12, 17, 22], 3)
  "forty_winks"    => ((113, -84, 450), [3, 8, 12, 15, 20], 3)
  "milk_run"       => ((61, -101, 433), [3, 9, 12, 16, 20], 3)
  "long_lie_in"    => ((85, 52, 421), [3, 8, 12, 17, 20], 3)
  "counting_sheep" => ((77, -1, 497), [3, 7, 11, 15, 18], 2)
  "small_hours"    => ((74, 116, 394), [3, 7, 11, 13, 16], 2)
  "red_eye"        => ((50, 329, 553), [3, 6, 9, 12, 17], 2)
  "snooze_button"  => ((105, -188, 486), [5, 8, 11, 14, 18], 2)
  "sleepwalker"    => ((92, -218, 472), [4, 8, 12, 15, 17], 2)
  "toss_and_turn"  => ((96, -225, 572), [4, 7, 12, 15, 17], 2)
  "fever_dream"    => ((109, -132, 494), [5, 8, 11, 14, 17], 2)
  "rude_awakening" => ((58, -203, 567), [3, 6, 9, 12, 15], 2)
}

fn recorded_leavings(name: Str) -> List<Int> {
  voyage = published(name)
  route = voyage.route_of(Plan { launch: voyage.recorded })
  voyage.passengers.filter_map(passenger => passenger.leaving_week(route).map(week => Int(week)))
}

test recorded_leavings {
  "night_mail"     => [184, 373, 633, 841, 1103]
  "forty_winks"    => [191, 412, 592, 770, 976]
  "milk_run"       => [191, 443, 627, 812, 985]
  "long_lie_in"    => [173, 430, 632, 820, 1002]
  "counting_sheep" => [152, 354, 563, 749, 864]
  "small_hours"    => [184, 346, 564, 647, 768]
  "red_eye"        => [169, 317, 478, 606, 837]
  "snooze_button"  => [247, 384, 573, 728, 898]
  "sleepwalker"    => [230, 401, 623, 753, 821]
  "toss_and_turn"  => [214, 371, 614, 747, 867]
  "fever_dream"    => [248, 384, 562, 707, 868]
  "rude_awakening" => [177, 328, 466, 613, 761]
}

// Where the recorded flight ends, and where it ends after a small correction. Every world's orbit,
// ring and mass goes into these, and so does all of the physics.
fn ends_of(name: Str) -> Text {
  voyage = published(name)
  nudge = Correction { week: 500, heading: 600, speed: 20 }
  [none, some(nudge)]
    .map(correction => {
      route = voyage.route_of(Plan { launch: voyage.recorded, correction })
      end = route.ships[route.last_week()].position
      "{end.x.to_fixed(6)} {end.y.to_fixed(6)}"
    })
    .join(" or ")
}

test ends_of {
  "night_mail"     => "-4.959566 -4.565214 or -9.492683 -7.456537"
  "forty_winks"    => "7.130537 5.256404 or 4.293743 4.052639"
  "milk_run"       => "0.129177 -6.260810 or -3.931474 -6.379484"
  "long_lie_in"    => "4.833899 5.356514 or 8.646468 5.170094"
  "counting_sheep" => "-7.341470 8.112746 or -7.915609 9.244437"
  "small_hours"    => "7.269280 -8.096498 or 6.952415 -8.399439"
  "red_eye"        => "-4.180467 9.478261 or -3.837429 11.335698"
  "snooze_button"  => "-2.791025 -10.259199 or -3.129060 -8.775625"
  "sleepwalker"    => "-2.945452 -1.645241 or -4.206691 -0.812673"
  "toss_and_turn"  => "7.211378 -5.450354 or 8.236309 -6.564218"
  "fever_dream"    => "10.860317 0.819818 or 9.532289 0.133227"
  "rude_awakening" => "-5.003631 -4.501381 or -5.161831 -3.704403"
}

// A new voyage needs a row in each of those tests.
expect Sailing.all.size == 12
