// The end of a trip: the postcards and the timeline.
import browser
import ./art/camera { overview }
import ./art/chart { draw_souvenir }
import ./art/frame { frame_of }
import ./art/pen { sharp_pen }
import ./art/scene { Scene }
import ./card { Card }
import ./current
import ./game
import ./rules/calendar { date_text, month_text }
import ./rules/logbook { Entry, logbook }
import ./rules/plan { Plan }
import ./rules/stop { stops_on }
import ./rules/trip { Trip }
import ./rules/vector { Vector }
import ./rules/voyage { passenger_count }
import ./story/cast { Ticket }
import ./story/figures { heading_text, speed_text }
import ./story/narration { event_color, event_text }
import ./story/postcard { mail_from }

table verdict(delivered: Int) -> Str {
  voyage.passenger_count => "Everyone woke at the right world."
  4                      => "So nearly a perfect trip."
  2..=3                  => "The reviews are mixed."
  1                      => "Well, one of them is happy."
  else                   => "There will be complaints."
}

pub view Report() {
  live is_perfect = game.delivered == passenger_count

  <main class="report">
    <header>
      <hgroup>
        <h1 tabindex="-1" autofocus>{verdict(game.delivered)}</h1>
        <p>"{game.sailing.title}: {game.delivered} of {passenger_count} delivered"</p>
        if game.is_new_best { <p class="new-best">"New best"</p> }
      </hgroup>
      <div class="row">
        <button class.primary={not @is_perfect} on.click={game.return_to_dock()}>
          "Aim again"
        </button>
        if game.sailing.next() is some(next) {
          <button class.primary={@is_perfect} on.click={game.choose(next)}>"Next voyage"</button>
        }
      </div>
    </header>
    <Keepsakes trip={current.trip} tickets={game.tickets}/>
  </main>
}

// All that a finished trip gave. The ending and the album both show this.
pub view Keepsakes(trip: Trip, tickets: List<Ticket>) {
  live entries = logbook(trip)

  <div class="keepsakes">
    <ul class="postcards" aria-label="Postcards">
      for index in 0..passenger_count {
        <li><Mail trip={trip} tickets={tickets} index={index}/></li>
      }
      <li><Souvenir trip={trip} tickets={tickets}/></li>
    </ul>
    <Timeline plan={trip.plan} tickets={tickets} entries={@entries}/>
  </div>
}

view Mail(trip: Trip, tickets: List<Ticket>, index: Size) {
  ticket = tickets[index]

  if mail_from(index, trip, tickets) is some(card) {
    <Card card={card}/>
  } else {
    <p class="no-mail">"Nothing from {ticket.person.title}, who slept through the whole thing."</p>
  }
}

fn paint_souvenir(canvas: HTMLCanvasElement, trip: Trip, tickets: List<Ticket>) {
  camera = overview(frame_of(trip.voyage), Vector { x: 320.0, y: 320.0 })
  pen = sharp_pen(canvas, camera.size) else return
  draw_souvenir(pen, Scene {
    trip,
    stops: stops_on(trip.route, trip.voyage.passengers),
    tickets,
    camera,
    time: F64(trip.today),
  })
}

view Souvenir(trip: Trip, tickets: List<Ticket>) {
  launch = trip.plan.launch

  <figure>
    <canvas
      role="img"
      aria-label="The route that was flown"
      on.mount={paint_souvenir(element, trip, tickets)}
    ></canvas>
    <figcaption>
      "{date_text(launch.week)} · {heading_text(launch.heading)} · {speed_text(launch.speed)}"
      if trip.piano_throw() is some(nudge) {
        ", and a nudge of {speed_text(nudge.speed)} on {date_text(nudge.week)}"
      }
    </figcaption>
  </figure>
}

view Timeline(plan: Plan, tickets: [Ticket], entries: [Entry]) {
  <section class="timeline" aria-label="Timeline">
    <h2>"Timeline"</h2>
    <ol>
      for index, entry in entries key index {
        <li class.landing={entry.event is :left(_)} style.color={event_color(entry.event, tickets)}>
          <time>{month_text(entry.week)}</time>
          <span>" {event_text(entry.event, plan, tickets)}"</span>
        </li>
      }
    </ol>
  </section>
}
