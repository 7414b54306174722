import ./samples { night_mail, recorded_winner, served_on }

fn flown_to(week: Week) -> Trip {
  var trip = Trip(night_mail, recorded_winner)
  trip.launch()
  trip.advance_to(week)
  trip
}

fn shove(week: Week) -> Correction { Correction { week, heading: 1800, speed: 150 } }

fn gone(trip: Trip) -> Int {
  trip.voyage.passengers.count(passenger => trip.left_in(passenger) is not none)
}

test "time stands still until the launch, which skips to the launch date" {
  var trip = Trip(night_mail, recorded_winner)
  trip.advance_to(500)
  expect trip.today == 0 and gone(trip) == 0 and not trip.is_over()
  trip.launch()
  expect trip.today == recorded_winner.launch.week
}

test "the aim can be changed until the launch, and not after" {
  other = Launch { week: 3, heading: 20, speed: 300 }
  var trip = Trip(night_mail, Plan { launch: other })
  trip.aim(recorded_winner.launch)
  expect served_on(night_mail, trip.route) == 5
  trip.launch()
  trip.aim(other)
  expect trip.plan == recorded_winner
}

test "a later launch stops at the week before the correction" {
  var trip = Trip(night_mail, Plan {
    launch: Launch { ..recorded_winner.launch, week: 10 },
    correction: shove(20),
  })

  trip.aim(Launch { ..recorded_winner.launch, week: 50 })
  expect trip.plan
    == Plan { launch: Launch { ..recorded_winner.launch, week: 19 }, correction: shove(20) }
}

test "a saved correction that comes before its launch is put off until the week after" {
  plan = Plan {
    launch: Launch { ..recorded_winner.launch, week: 50 },
    correction: shove(each(0, 20, 50)),
  }

  expect Trip(night_mail, plan).plan == Plan { ..plan, correction: shove(51) }
}

test "a correction spoils the stops ahead, and leaves those behind alone" {
  week = night_mail.passengers[1].sleeps()
  var trip = flown_to(week)
  expect gone(trip) == 2
  trip.correct(shove(week + 1))
  trip.advance_to(4800)
  expect trip.is_over() and 2 <= gone(trip) < 5
  expect gone(flown_to(4800)) == 5
}

test "a correction can be changed or canceled until it's made, and there's no second" {
  var trip = flown_to(200)
  trip.correct(shove(200))
  expect trip.plan.correction is none
  trip.correct(shove(201))
  trip.correct(none)
  expect trip.route == flown_to(200).route

  trip.correct(shove(210))
  trip.advance_to(210)
  trip.correct(each(none, some(shove(300))))
  expect trip.plan.correction == shove(210)
}

test "a correction with no speed is dropped as the ship goes on, and the piano can still be thrown" {
  var trip = flown_to(200)
  trip.correct(Correction { week: 201, heading: 900, speed: 0 })
  expect trip.plan.correction is not none
  trip.advance_to(250)
  expect trip.plan == recorded_winner and trip.route == flown_to(250).route
  trip.correct(shove(300))
  expect trip.plan.correction == shove(300)
}

test "the dock allows any plan, and a flight only another correction that's still to come" {
  other = Plan { launch: Launch { week: 3, heading: 20, speed: 300 }, correction: shove(4) }
  expect Trip(night_mail, recorded_winner).allows(other)

  var trip = flown_to(200)
  expect trip.allows(recorded_winner) and not trip.allows(Plan { launch: other.launch })
  speed = each(0, 150)
  for (week, is_allowed) in [(199, false), (200, false), (201, true)] {
    plan = Plan { ..recorded_winner, correction: Correction { week, heading: 0, speed } }
    expect trip.allows(plan) == is_allowed
  }

  trip.correct(shove(202))
  trip.advance_to(201)
  expect trip.allows(recorded_winner)
  trip.advance_to(202)
  expect not trip.allows(recorded_winner)
    and not trip.allows(Plan { ..recorded_winner, correction: shove(300) })
}
