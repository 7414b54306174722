import ./samples { night_mail, served_on }
import ./timetable { Sailing, opening_launch }
import ./voyage { Voyage }

fn first_try_at(voyage: Voyage) -> Trip { Trip(voyage, Plan { launch: opening_launch(voyage) }) }

fn tug_at(trip: Trip, week: Week) -> Tug { Tug.of(trip, week) else panic("it can't be tugged") }

test "a tug brings the real route to the pointer, and back again" {
  trip = first_try_at(night_mail)
  week = trip.plan.launch.week + 60
  tug = tug_at(trip, week)
  start = trip.route.ships[week].position
  target = start + Vector { x: each(0.3, -0.3), y: each(0.2, -0.2) }
  there = tug.toward(target, trip.plan)
  expect night_mail.route_of(there).ships[week].position.distance_to(target) < 0.03
  expect there.launch.week == trip.plan.launch.week

  back = tug.toward(start, there)
  expect night_mail.route_of(back).ships[week].position.distance_to(start) < 0.03
}

test "a tug keeps the stops before it, however hard it's pulled" {
  trip = Trip(night_mail, Plan { launch: night_mail.recorded })
  week = night_mail.passengers[2].sleeps() - 1
  target = trip.route.ships[week].position + Vector { x: each(2.0, -2.0), y: each(2.0, -2.0) }
  plan = tug_at(trip, week).toward(target, trip.plan)
  expect plan != trip.plan
  expect stops_on(night_mail.route_of(plan), night_mail.passengers[..2])
    .all(stop => stop.is_served())
}

test "after the correction, a tug turns the correction and leaves the launch" {
  correction = Correction { week: 400, heading: 0, speed: 0 }
  trip = Trip(night_mail, Plan { launch: night_mail.recorded, correction })
  target = trip.route.ships[440].position + Vector { x: 0.1, y: -0.1 }
  plan = tug_at(trip, 440).toward(target, trip.plan)
  expect plan.launch == trip.plan.launch and plan.correction?.week == 400
  expect night_mail.route_of(plan).ships[440].position.distance_to(target) < 0.02
}

// The correction is one that was planned after the route was picked up. Left alone, some of these
// tugs would launch a week or more later.
test "a tug on the launch keeps the plan's correction, and launches before it" {
  trip = Trip(night_mail, Plan { launch: night_mail.recorded })
  week = night_mail.passengers[each(1, 2)].sleeps() - 1
  target = trip.route.ships[week].position + Vector { x: each(2.0, -2.0), y: each(2.0, -2.0) }
  correction = Correction {
    week: trip.plan.launch.week + each(1, 2),
    heading: 0,
    speed: each(0, 5),
  }

  plan = tug_at(trip, week).toward(target, Plan { ..trip.plan, correction })
  expect plan.correction == correction and plan.launch.week < correction.week
}

test "in flight, only the route after a correction that's still to come can be tugged" {
  var trip = first_try_at(night_mail)
  expect Tug.of(trip, trip.plan.launch.week) is none
  trip.launch()
  expect Tug.of(trip, 500) is none
  trip.correct(Correction { week: 400, heading: 0, speed: each(0, 1) })
  expect Tug.of(trip, 400) is none and Tug.of(trip, 401) is not none
  trip.advance_to(400)
  expect Tug.of(trip, 500) is none
}

test "a tug toward anywhere at all gives some plan" (launch: Launch, x: i8, y: i8) {
  trip = Trip(night_mail, Plan { launch })
  tug = Tug.of(trip, launch.week + 30) else return
  expect tug.toward(Vector { x: F64(x), y: F64(y) }, trip.plan).correction is none
}

// This does what the page suggests: it drags the first bead that misses toward its ring.
fn drag_next_bead(edit trip: Trip) {
  passenger =
    trip.voyage.passengers.first_where(it => it.leaving_week(trip.route) is none) else return
  bead = passenger.approach_to(trip.route, passenger.world) else return
  tug = tug_at(trip, bead.week)
  var pointer = trip.route.ships[bead.week].position
  for _ in 0..30 {
    nearest = passenger.approach_to(trip.route, passenger.world) else return
    if nearest.distance < passenger.world.ring * 0.7 { return }
    gap = passenger.world.orbit.position_at(F64(nearest.week))
      - trip.route.ships[nearest.week].position
    pointer += gap * (0.4 / gap.length())
    trip.aim(tug.toward(pointer, trip.plan).launch)
  }
}

test "the gentle voyages can be won by dragging each bead in turn" {
  set_time_limit(120s)
  var trip = first_try_at(each(Sailing.all.filter(sailing => sailing.level == :gentle)).voyage())
  for _ in 0..6 { drag_next_bead(edit trip) }
  expect served_on(trip.voyage, trip.route) == 5
}
