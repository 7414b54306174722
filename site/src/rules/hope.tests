import ./plan { Launch, Plan }
import ./samples { near_miss }
import ./timetable { Sailing }

const lie_in = Sailing.long_lie_in.voyage()

fn hope_in(week: Int, correction: Correction? = none) -> Hope {
  var trip = Trip(lie_in, Plan { launch: near_miss, correction })
  trip.launch()
  trip.advance_to(week)
  hope_on(trip, stops_on(trip.route, lie_in.passengers))
}

// Brother Anselm's bead is in August 2322. The voyage ends as he dozes off, in week 1104.
test "someone who's awake is steered for until there's no week left for a correction" {
  expect hope_in(1032) == :bead_ahead(4)
  expect hope_in(1040) == :still_awake(4) and hope_in(1102) == :still_awake(4)
  expect hope_in(1103) == :nobody
}

test "a correction can be changed until the week that it's made" {
  correction = Correction { week: 1060, heading: 0, speed: 1 }
  expect hope_in(1059, correction: correction) == :still_awake(4)
  expect hope_in(1060, correction: correction) == :nobody
}
