// Dragging the route by hand. The route isn't bent to follow the pointer. A tug only looks for a
// plan whose real flight goes there, and the trip then flies that plan like any other.
import ./calendar { Week }
import ./least_squares { Fit, fit }
import ./passenger { Passenger }
import ./plan {
  Correction, Heading, Launch, Plan, fastest_launch, heading_of, largest_correction, slowest_launch,
}
import ./route { fly }
import ./stop { stops_on }
import ./system { System }
import ./trip { Trip }
import ./vector { Vector, polar }

// An AU of straying from a stop that's held counts for this many AU between the route and the
// pointer.
const hold_strength = 8.0

// The same for each step of a dial. Of two plans that do as well, the one nearer the start is
// chosen.
const dial_stiffness = 0.0003

// One move of the pointer shifts the launch by no more weeks than this, which keeps it quick.
const most_date_steps = 6

// An earlier stop that's being made, and that a tug tries to keep within `leash` of its world.
data Hold { passenger: Passenger, leash: F64 }

// `week` is the point of the route that's held, and `start` is the plan when it was picked up. A
// tug turns the correction's dials if it has one, and otherwise the launch's.
pub type Tug {
  system: System,
  pub readonly week: Week,
  pub readonly start: Plan,
  correction: Correction?,
  holds: List<Hold>,
}

// Before the launch, that's any of the route. In flight, it's just the part after a correction
// that's still to come.
pub fn can_move(trip: Trip, week: Week) -> Bool {
  if week <= trip.plan.launch.week or week > trip.route.last_week() { return false }
  not trip.is_launched or (trip.plan.is_corrected_by(week - 1) and not trip.is_corrected())
}

pub fn Tug.of(trip: Trip, week: Week) -> Tug? {
  if not can_move(trip, week) { return none }
  correction = if trip.plan.is_corrected_by(week - 1) { trip.plan.correction } else { none }
  Tug {
    system: trip.voyage.system,
    week,
    start: trip.plan,
    correction,
    holds: holds_before(trip, week),
  }
}

fn holds_before(trip: Trip, week: Week) -> List<Hold> {
  stops_on(trip.route, trip.voyage.passengers).filter_map(stop => {
    nearest = try stop.nearest
    if not stop.is_served() or stop.passenger.sleeps() > week { return none }
    Hold {
      passenger: stop.passenger,
      leash: max(nearest.distance, stop.passenger.world.ring * 0.85),
    }
  })
}

// A plan that takes the held point nearer to `target` than `current` does, if it can find one.
pub fn Tug.toward(self, target: Vector, current: Plan) -> Plan {
  var plan = current
  var best = @fit_on(plan, @knobs_of(current), target)

  // Two dials are enough to reach one place. Keeping the earlier stops too takes the third.
  if @correction is none and not @holds.is_empty() {
    for direction in [1, -1] {
      for _ in 0..most_date_steps {
        week = plan.launch.week + direction
        if not (0 <= week <= current.latest_launch()) { break }
        other_plan = Plan { ..plan, launch: Launch { ..plan.launch, week } }
        other = @fit_on(other_plan, best.knobs, target)
        if other.cost >= best.cost { break }
        (plan, best) = (other_plan, other)
      }
    }
  }

  @plan_of(plan, best.knobs)
}

fn Tug.fit_on(self, plan: Plan, knobs: Vector, target: Vector) -> Fit {
  probe = if @correction is none { 1.0 } else { 4.0 }
  fit(knobs, probe, turned => @errors(@plan_of(plan, turned), target))
}

fn Tug.errors(self, plan: Plan, target: Vector) -> List<F64> {
  route = fly(@system, plan, @week)
  miss = route.ships[route.last_week()].position - target
  turn = (@knobs_of(plan) - @knobs_of(@start)) * dial_stiffness
  var errors: List<F64> = [miss.x, miss.y, turn.x, turn.y]
  for hold in @holds {
    distance = hold.passenger.approach_to(route, hold.passenger.world)?.distance else 99.0
    errors.push(max(0.0, distance - hold.leash) * hold_strength)
  }

  errors
}

// A launch's knobs are its heading and its speed. A correction may have no speed, when its heading
// would do nothing, so its knobs are its speeds ahead and to the right.
fn Tug.knobs_of(self, plan: Plan) -> Vector {
  if @correction is not none and plan.correction is some(correction) {
    return polar(F64(correction.speed), (F64(correction.heading) / 10.0).to_radians())
  }

  Vector { x: F64(plan.launch.heading), y: F64(plan.launch.speed) }
}

fn Tug.plan_of(self, plan: Plan, knobs: Vector) -> Plan {
  if @correction is some(correction) {
    heading = nearest_heading(knobs.angle().to_degrees() * 10.0)
    speed = knobs.length().round().to_int_clamped(0, largest_correction)
    return Plan { ..@start, correction: Correction { week: correction.week, heading, speed } }
  }

  speed = knobs.y.round().to_int_clamped(slowest_launch, fastest_launch)
  Plan { ..plan, launch: Launch { ..plan.launch, heading: nearest_heading(knobs.x), speed } }
}

fn nearest_heading(tenths: F64) -> Heading { heading_of(tenths.round().to_int_clamped()) }
