// The list of passengers, and how each is doing.
import icons { Icon }
import ./game
import ./rules/stop { Stop }
import ./story/cast { Ticket }
import ./story/figures { distance_text, waking_text }

pub view Manifest() {
  <section class="manifest" aria-label="Passengers">
    <h2 role="status">"{game.served} of 5 on course"</h2>
    <ol>
      for index, stop in game.stops key index { <Berth stop={stop} ticket={game.tickets[index]}/> }
    </ol>
  </section>
}

view Berth(stop: Stop, ticket: Ticket) {
  <li class.served={stop.is_served()} style.color={ticket.place.color}>
    <span class="porthole">
      <Icon name={if stop.is_served() { icons.check } else { icons.moon }}/>
    </span>
    <span class="who">{ticket.person.title}</span>
    <span class="outlook">{outlook_text(stop)}</span>
    <span class="ticket"><b>{ticket.place.title}</b>" · awake {waking_text(stop.passenger)}"</span>
  </li>
}

fn outlook_text(stop: Stop) -> Text {
  if stop.is_served() { return "on course" }
  miss = stop.miss() else return "won't wake"
  "{distance_text(miss)} off"
}
