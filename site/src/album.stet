// The best flight that's kept for each voyage.
import ./rules/flight { Flight }

pub view Marks(flight: Flight) {
  <span class="marks">
    if not flight.had_hints { <span>"No hints"</span>" " }
    if flight.kept_piano { <span>"Piano kept"</span> }
  </span>
}
