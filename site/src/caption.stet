// The words over the chart: what to try next, or what has just happened.
import ./current
import ./game
import ./rules/calendar { Week, month_text }
import ./rules/hope { hope_on }
import ./rules/tug { can_move }
import ./rules/voyage { passenger_count }
import ./story/cast { Ticket }
import ./story/narration { event_color, event_text }

const lines_of_news = 3

pub view Caption() {
  <div class="caption">
    if game.phase == :flying {
      <News/>
    } else if game.phase != :over {
      <p class="advice">{advice()}</p>
    }
  </div>
}

view News() {
  <div role="log" aria-label="News">
    for index in max(0, game.news_count - lines_of_news)..game.news_count {
      entry = game.entries[index]
      <p class="news" style.color={event_color(entry.event, game.tickets)}>
        <time>{month_text(entry.week)}</time>
        " {event_text(entry.event, current.trip.plan, game.tickets)}"
      </p>
    }
  </div>
}

fn advice() -> Text {
  if current.trip.route.ends_in_sun() { return "This route falls into the sun. Aim wider of it." }
  if game.served == passenger_count {
    return "Everyone's on course. {if game.phase == :aiming { "Launch" } else { "Resume" }} when you're ready."
  }

  match hope_on(current.trip, game.stops) {
    :bead_ahead(who) => advice_on_miss(who)
    :still_awake(who) => {
      ticket = game.tickets[who]
      "{ticket.person.title} is still awake. Only a correction could reach {ticket.place.title} now."
    }
    :nobody => "There's nobody left to steer for."
  }
}

fn advice_on_miss(index: Size) -> Text {
  ticket = game.tickets[index]
  if game.stops[index].nearest is some(bead) and can_move(current.trip, bead.week) {
    return advice_on_dragging(ticket, bead.week)
  }

  if current.trip.is_corrected() {
    return "The correction is spent. It's all up to gravity now."
  }

  "{ticket.person.title} will miss {ticket.place.title}. An early correction might mend that."
}

fn advice_on_dragging(ticket: Ticket, bead: Week) -> Text {
  (person, world) = (ticket.person.title, ticket.place.title)
  if not game.frame.has(current.trip.route.ships[bead].position) {
    return "{person} wakes far off course. Drag the line toward the middle, or turn the dials."
  }

  if current.trip.plan.is_corrected_by(bead - 1) {
    return "Drag the glowing bead to {world}. It comes after the piano, so it steers the correction."
  }

  "Drag the glowing bead to {world}, or turn the dials. It marks the nearest that {person} gets while awake."
}
