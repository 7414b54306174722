import random
import ./plan { Correction, Launch, Plan }
import ./samples { at_the_sun, night_mail }
import ./timetable { Sailing }

fn story_of(plan: Plan) -> Text {
  logbook(Trip(night_mail, plan))
    .map(entry => match entry.event {
      :launched => "launch"
      :woke(who) => "woke{who}"
      :left(who) => "left{who}"
      :slept(who) => "slept{who}"
      :flew_by(flyby) => "by{flyby.world}"
      :corrected => "piano"
      :towed => "towed"
    })
    .join(" ")
}

test "on the recorded flight, each passenger wakes and then leaves as their world comes near" {
  expect story_of(Plan { launch: night_mail.recorded })
    == "launch woke0 left0 by0 woke1 left1 by1 woke2 left2 by2 woke3 left3 by3 woke4 left4 by4"
}

test "on a flight that goes nowhere, each wakes and goes back to sleep" {
  launch = Launch { week: 0, heading: 1800, speed: 100 }
  expect story_of(Plan { launch, correction: Correction { week: 200, heading: 1800, speed: 1 } })
    == "launch woke0 piano slept0 woke1 slept1 woke2 slept2 woke3 slept3 woke4 slept4"
}

test "nothing happens after the ship is towed" {
  launch = Launch { week: 143, heading: 1800, speed: 900 }
  correction = Correction { week: 600, heading: 0, speed: 50 }
  expect story_of(Plan { launch, correction }) == "launch woke0 towed"
}

test "every logbook begins with the launch, and stays within the route" (plan: Plan) {
  trip = Trip(night_mail, plan)
  entries = logbook(trip)
  expect entries[0].event == :launched
  expect entries.all(entry => entry.week <= trip.route.last_week())
}

test "a stop's gain is from its own world's flyby at that time, and not an earlier one" {
  flew_by = [(0, 100, 1.0), (1, 299, 2.0), (0, 310, 3.0)].map(((world, week, gain)) => {
    Entry { week, event: :flew_by(Flyby { world, entered: week - 20, week, distance: 0.1, gain }) }
  })

  entries = flew_by + [Entry { week: 300, event: :left(0) }]
  expect gain_at_stop(entries, 0) == 3.0 and gain_at_stop(entries, 1) is none
}

test "if the ship is towed in the very week of an alarm, the passenger wakes first" {
  expect story_of(Plan { launch: at_the_sun }) == "launch woke0 towed"
}

fn flybys_of(entries: [Entry], world: Size) -> List<Flyby> {
  entries.filter_map(entry => match entry.event {
    :flew_by(flyby) if flyby.world == world => some(flyby)
    else => none
  })
}

// The ship is in the second world's ring in weeks 275 to 368, and again from week 862. It never
// gets out of that world's pull in between.
test "a world that's passed twice has two flybys, and the stop's gain is from the first" {
  launch = Launch { week: 36, heading: 397, speed: 502 }
  entries = logbook(Trip(Sailing.red_eye.voyage(), Plan { launch }))
  passes = flybys_of(entries, 1)
  expect passes.size == 2
  expect 275 <= passes[0].week <= 368 and 862 <= passes[1].week
  expect gain_at_stop(entries, 1) == passes[0].gain
}

// The first and the last week of each unbroken stay in a world's ring.
fn stays_in_ring(route: Route, passenger: Passenger) -> List<(Int, Int)> {
  var stays = List<(Int, Int)>()
  for week in 0..=route.last_week() {
    if not is_close_pass(route, passenger.world, week) { continue }
    if stays.last()?.1 == week - 1 {
      stays[stays.size - 1].1 = week
    } else {
      stays.push((week, week))
    }
  }

  stays
}

// Few routes come back to a ring, so this takes more launches than a test's parameter would give.
test "each stay in a ring is told once, and a stop's gain is from the stay that it's made in" {
  set_time_limit(120s)
  voyage = each(Sailing.all).voyage()
  var rng = random.new(1)
  for _ in 0..300 {
    launch = Launch {
      week: rng.below(144),
      heading: rng.below(1801) - 900,
      speed: 100 + rng.below(500),
    }

    trip = Trip(voyage, Plan { launch })
    entries = logbook(trip)
    for who, passenger in voyage.passengers {
      (stays, told) = (stays_in_ring(trip.route, passenger), flybys_of(entries, who))
      expect told.size == stays.size
      for i, (first, last) in stays {
        expect first <= told[i].week <= last
        if passenger.leaving_week(trip.route) is some(week) and first <= week <= last {
          expect gain_at_stop(entries, who) == told[i].gain
        }
      }
    }
  }
}
