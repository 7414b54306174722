// The strip of years under the chart. It shows who's awake when, and sliding along it looks ahead.
import ./current
import ./game
import ./rules/calendar { Week, first_year, month_text, weeks_per_year }

const years_between_marks = 5

// The week that's being looked at, while the slider is held.
pub var peek: Week? = none

live shown_week = @peek else game.week

task stop_peeking_at_each_phase {
  restart on game.phase

  @peek = none
}

fn percent_of(weeks: Int) -> F64 { 100.0 * F64(weeks) / F64(current.trip.voyage.last_week) }

pub view Years() {
  <div class="years">
    <p>
      <small>
        if game.phase == :flying { "Today" } else { "Slide to look ahead" }
      </small>
      <b>{month_text(@shown_week)}</b>
    </p>
    <div class="track">
      for index, stop in game.stops key index {
        <span
          class="waking"
          class.served={stop.is_served()}
          style.left="{percent_of(stop.passenger.wakes())}%"
          style.width="{percent_of(stop.passenger.sleeps() - stop.passenger.wakes())}%"
          style.color={game.tickets[index].place.color}
        ></span>
      }
      for year in 0..current.trip.voyage.last_week / weeks_per_year {
        if (first_year + year) % years_between_marks != 0 { continue }
        <span class="mark" style.left="{percent_of(year * weeks_per_year)}%">
          "{first_year + year}"
        </span>
      }
      <input
        type="range"
        aria-label="Look ahead"
        aria-valuetext={month_text(@shown_week)}
        min={0}
        max={current.trip.voyage.last_week}
        disabled={game.phase == :flying}
        value={@shown_week}
        on.input={@peek = value}
        on.pointerup={@peek = none}
        on.pointercancel={@peek = none}
        on.blur={@peek = none}
      />
    </div>
  </div>
}
