// The controls for the one correction.
import icons { Icon }
import ./current
import ./dial { Dial }
import ./game
import ./rules/calendar { date_text }
import ./rules/plan { Correction, half_turn, largest_correction }
import ./story/figures { heading_text, speed_text }

pub view CorrectionPanel() {
  <div class="correction" tabindex="-1">
    match current.trip.plan.correction {
      some(correction) if current.trip.is_corrected() => <p>
        "The piano went overboard on {date_text(correction.week)}. There isn't another."
      </p>
      some(correction) if game.phase != :flying => <CorrectionDials correction={correction}/>
      some(correction) if current.trip.piano_throw() is not none => <p>
        "The piano goes overboard on {date_text(correction.week)}."
      </p>
      some(_) => <p>"The ship will be towed before the piano is thrown."</p>
      none => <Offer/>
    }
  </div>
}

view Offer() {
  <p>
    "There's no engine, but there is a piano. Throwing it overboard nudges the ship by up to "
    "{speed_text(largest_correction)}, once."
  </p>
  <button disabled={not current.trip.has_time_to_correct()} on.click={game.start_correction()}>
    <Icon name={icons.piano}/>
    if game.phase == :aiming { "Plan a correction" } else { "Correct the course" }
  </button>
}

view CorrectionDials(correction: Correction) {
  <Dial
    label="Correction date"
    reading={date_text(correction.week)}
    setting={correction.week}
    low={game.week + 1}
    high={current.trip.voyage.last_week - 1}
    on.turn={current.correct(Correction { ..correction, week: value })}
  />
  <Dial
    label="Nudge direction"
    reading={heading_text(correction.heading)}
    setting={correction.heading}
    low={-half_turn}
    high={half_turn}
    on.turn={current.correct(Correction { ..correction, heading: value })}
  />
  <Dial
    label="Nudge speed"
    reading={speed_text(correction.speed)}
    setting={correction.speed}
    low={0}
    high={largest_correction}
    on.turn={current.correct(Correction { ..correction, speed: value })}
  />
  <button class="link small" on.click={current.correct(none)}>"Keep the piano"</button>
}
