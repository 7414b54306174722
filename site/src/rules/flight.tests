import ./plan { Correction, Launch, Plan }
import ./samples { at_the_sun, night_mail }

const sunward = Plan {
  launch: at_the_sun,
  correction: Correction { week: 143, heading: 0, speed: 1 },
}

test "more delivered comes first, then no hints, and then the piano" {
  worst_first = [
    (4, false, true), (5, true, false), (5, true, true), (5, false, false), (5, false, true),
  ].map(((delivered, had_hints, kept_piano)) => Flight {
    plan: sunward,
    delivered,
    had_hints,
    kept_piano,
  })

  for i, one in worst_first {
    for j, other in worst_first { expect one.beats(other) == (i > j) }
  }
}

// The ship is towed in week 144.
test "the piano is kept unless it's thrown, whatever was planned" {
  (week, speed, is_kept) = each((143, 1, false), (143, 0, true), (144, 1, true), (600, 1, true))
  var trip =
    Trip(night_mail, Plan { ..sunward, correction: Correction { week, heading: 0, speed } })
  trip.launch()
  trip.advance_to(night_mail.last_week)
  expect Flight.of(trip, false).kept_piano == is_kept
}
