// The best flight that's kept for each voyage.
import icons { Icon }
import widgets/dialog
import ./report { Keepsakes }
import ./rules/flight { Flight }
import ./rules/timetable { Sailing }
import ./rules/voyage { passenger_count }
import ./story/cast { tickets_for }

pub view KeptFlight(sailing: Sailing, flight: Flight, on.use, on.close) {
  live trip = flight.replay(sailing.voyage())

  <dialog.Dialog class="kept" aria-label="Your best flight" on.close={on.close()}>
    <header>
      <hgroup>
        <h2>"{sailing.title}: {@trip.delivered()} of {passenger_count} delivered"</h2>
        <Marks flight={flight}/>
      </hgroup>
      <button class="primary" on.click={on.use()}>"Use this plan"</button>
      <button class="ghost icon" aria-label="Close this flight" autofocus on.click={on.close()}>
        <Icon name={icons.x}/>
      </button>
    </header>
    <Keepsakes trip={@trip} tickets={tickets_for(sailing, @trip.voyage)}/>
  </dialog.Dialog>
}

pub view Marks(flight: Flight) {
  <span class="marks">
    if not flight.had_hints { <span>"No hints"</span>" " }
    if flight.kept_piano { <span>"Piano kept"</span> }
  </span>
}
