// The game around the trip: its clock, what the views show of it, and when it's saved.
//
// A control calls this file to choose a voyage, or to launch, pause or end a trip. One that changes
// nothing but the plan calls current.stet.
import ./art/frame { frame_of }
import ./current
import ./rules/calendar { Week, weeks_per_year }
import ./rules/flight { Flight }
import ./rules/logbook { logbook }
import ./rules/passenger { is_close_pass }
import ./rules/plan { Correction, Plan }
import ./rules/stop { count_on_course, first_miss_ahead, stops_on }
import ./rules/timetable { Sailing }
import ./rules/voyage { passenger_count }
import ./saves
import ./story/cast { tickets_for }

// These are in weeks a second. Time slows for a close pass, so that it can be watched.
const cruising_pace = 60.0
const passing_pace = 30.0

pub type Phase = aiming | flying | paused | over

pub live sailing = current.sailing

var is_paused = false

// How much of the trip's current week has gone by.
var part_week = 0.0

// The plan as this tab last loaded or saved it.
var kept_plan = current.trip.plan

// Whether a hint had been taken by the latest launch, and whether that flight went into the album.
var had_hints = false
pub var is_new_best = false

pub live phase = if not current.trip.is_launched {
  Phase.aiming
} else if current.trip.is_over() {
  Phase.over
} else if @is_paused {
  Phase.paused
} else {
  Phase.flying
}

pub live frame = frame_of(@sailing.voyage())
pub live tickets = tickets_for(@sailing, current.trip.voyage)
pub live stops = stops_on(current.trip.route, current.trip.voyage.passengers)
pub live served = count_on_course(@stops)
pub live delivered = current.trip.delivered()

pub live entries = logbook(current.trip)

// How many of the entries have happened.
pub live news_count = @entries.count(entry => current.trip.is_launched and entry.week <= @week)

// The passenger whom the glow and the advice are for.
pub live next_miss = first_miss_ahead(@stops, @week)

pub live week = current.trip.week()

pub live time = F64(@week) + if @phase == :over { 0.0 } else { @part_week }

pub fn choose(chosen: Sailing) {
  current.choose(chosen)
  @part_week = 0.0
  @kept_plan = current.trip.plan
  saves.save_sailing(chosen)
}

// A plan is saved as it changes and at no other time, since another tab may have saved a newer one.
task save_plan {
  restart on @sailing, current.trip.plan

  if current.trip.plan == @kept_plan { return }
  @kept_plan = current.trip.plan
  saves.save_plan(@sailing, @kept_plan)
}

task note_launch {
  run while current.trip.is_launched

  saves.catch_up()
  @had_hints = saves.hints_on(@sailing) > 0
  @is_new_best = false
}

task save_result {
  run while @phase == :over

  @is_new_best = saves.save_result(@sailing, Flight.of(current.trip, @had_hints))
}

// Adds a correction that does nothing yet. In flight it's for next week, and the ship is paused.
pub fn start_correction() {
  if not current.trip.has_time_to_correct() { return }
  when = if current.trip.is_launched { @week + 1 } else { suggested_correction_week() }
  current.correct(Correction { week: when, heading: 0, speed: 0 })
  pause()
}

// A nudge does the most good if it's early, but not so early that it spoils the stops before it.
fn suggested_correction_week() -> Week {
  first_miss = @next_miss else passenger_count - 1
  last_stop = @stops[..first_miss].last()?.nearest?.week else @week
  min(last_stop + weeks_per_year / 2, current.trip.route.last_week() - 1)
}

// Launches, pauses or resumes.
pub fn go_or_pause() {
  // The button flies just the route that's on show.
  claim current.trip.is_launched and identical(current.trip.route, old current.trip.route)

  @is_paused = @phase == :flying
  current.launch()
}

pub fn pause() { @is_paused = true }

pub fn skip_to_end() {
  claim identical(current.trip.route, old current.trip.route)

  current.advance_to(current.trip.route.last_week())
}

// Starts a new trip with the same plan.
pub fn return_to_dock() {
  current.return_to_dock()
  @part_week = 0.0
}

// Goes to that voyage's dock, and sets the plan there as a step of its own.
pub fn use_plan(chosen: Sailing, plan: Plan) {
  if chosen == @sailing { return_to_dock() } else { choose(chosen) }
  current.end_step()
  current.follow(plan)
}

task fly {
  run while @phase == :flying

  var last_frame = await Window.next_frame()
  loop {
    now = await Window.next_frame()

    // A hidden tab gets no frames, so a long gap counts as a short one.
    pass_time(min(now - last_frame, 100.0) / 1000.0)
    last_frame = now
  }
}

fn pass_time(seconds: F64) {
  is_passing =
    current.trip.voyage.system.worlds.any(world => is_close_pass(current.trip.route, world, @week))
  later = @time + seconds * if is_passing { passing_pace } else { cruising_pace }
  current.advance_to(later.floor().to_int_clamped(0, current.trip.route.last_week()))
  @part_week = later - later.floor()
}
