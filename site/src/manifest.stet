// The list of passengers, and how each is doing.
import icons { Icon }
import ./current
import ./game
import ./rules/logbook { gain_at_stop }
import ./rules/passenger { Passenger }
import ./rules/stop { Stop }
import ./rules/voyage { passenger_count }
import ./story/cast { Ticket }
import ./story/figures { distance_text, gain_text, waking_text }

type State = asleep | awake | delivered | missed

pub fn count_text() -> Text {
  if game.phase is :aiming | :paused {
    "{game.served} of {passenger_count} on course"
  } else {
    "{game.delivered} of {passenger_count} delivered"
  }
}

pub view Manifest() {
  <section class="manifest" aria-label="Passengers">
    <h2 role="status">{count_text()}</h2>
    <ol>
      for index, stop in game.stops key index {
        <Berth stop={stop} ticket={game.tickets[index]} gain={gain_at_stop(game.entries, index)}/>
      }
    </ol>
  </section>
}

view Berth(stop: Stop, ticket: Ticket, gain: F64?) {
  live state = state_of(stop.passenger)
  live is_ticked = @state == :delivered or (game.phase != :flying and stop.is_served())

  <li class="berth-{@state.name}" class.served={@is_ticked} style.color={ticket.place.color}>
    <span class="porthole">
      <Icon
        name={
          if @is_ticked {
            icons.check
          } else if @state == :awake {
            icons.alarm_clock
          } else {
            icons.moon
          }
        }
      />
    </span>
    <span class="who">{ticket.person.title}</span>
    <span class="outlook">{outlook_text(stop, @state)}</span>
    <span class="ticket"><b>{ticket.place.title}</b>" · awake {waking_text(stop.passenger)}"</span>
    if @is_ticked and gain is some(speed) { <span class="gain">{gain_text(speed)}</span> }
  </li>
}

fn state_of(passenger: Passenger) -> State {
  if current.trip.left_in(passenger) is not none { return :delivered }
  if game.week < passenger.wakes() { return :asleep }
  if passenger.is_awake(game.week) { :awake } else { :missed }
}

// This says how they are while the ship is moving, and otherwise what's in store for them.
fn outlook_text(stop: Stop, state: State) -> Text {
  if state is :delivered | :missed or game.phase == :flying { return state.name }
  if stop.is_served() { return "on course" }
  miss = stop.miss() else return "won't wake"
  "{distance_text(miss)} off"
}
