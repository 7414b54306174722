// Help for a player who's stuck. Each hint sets one more dial as it was on the recorded flight.
import icons { Icon }
import ./current
import ./game
import ./input/hand
import ./rules/calendar { date_text }
import ./rules/plan { Launch }
import ./rules/timetable { opening_launch }
import ./saves
import ./saves/progress { hint_count }
import ./story/figures { heading_text, speed_text }

live taken = saves.hints_on(game.sailing)

// The recorded flight had no correction, so a hint removes the player's.
fn take_hint() {
  saves.save_hints(game.sailing, min(@taken + 1, hint_count))
  (recorded, own) = (current.trip.voyage.recorded, current.trip.plan.launch)
  launch = Launch {
    week: recorded.week,
    heading: if @taken >= 2 { recorded.heading } else { own.heading },
    speed: if @taken >= 3 { recorded.speed } else { own.speed },
  }

  replace_and_show_offer(launch)
}

// In a short window, the offer would appear behind Launch.
fn replace_and_show_offer(launch: Launch) {
  current.replace_plan(launch)
  if current.replaced_plan is not none { Window.scroll_into_view("put-back") }
}

fn hint_text(recorded: Launch) -> Text {
  date = date_text(recorded.week)
  match @taken {
    0 => "A ship once made all five stops, with no correction. The alarms were set from its flight."
    1 => "The recorded flight left on {date}."
    2 => "The recorded flight left on {date}, aimed {heading_text(recorded.heading)}."
    else => "The recorded flight left on {date}, aimed {heading_text(recorded.heading)}, at {speed_text(recorded.speed)}."
  }
}

pub view Hints() {
  <div class="hints">
    <p aria-live="polite">{hint_text(current.trip.voyage.recorded)}</p>
    // With `data-once`, input/presses.stet lets a double press take just one hint.
    <button class="small" data-once="" on.click={take_hint()}>
      <Icon name={icons.lightbulb}/>
      if @taken < hint_count { "Hint {@taken + 1} of {hint_count}" } else { "Copy that flight" }
    </button>
    <button class="small" on.click={replace_and_show_offer(opening_launch(current.trip.voyage))}>
      <Icon name={icons.rotate_ccw}/>
      "Start over"
    </button>
  </div>
}

// A drag that went on would pull the plan away again.
fn take_offer() {
  hand.let_go()
  current.put_plan_back()
}

pub view PutBack() {
  <div id="put-back" class="put-back" tabindex="-1" aria-live="polite">
    if current.replaced_plan is some(plan) {
      if plan.correction is not none { <small>"Your correction was removed."</small> }
      <button class="small" on.click={take_offer()}>
        <Icon name={icons.undo_2}/>
        "Put my plan back"
      </button>
    }
  </div>
}
