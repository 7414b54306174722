// Each voyage's best score and best flight.
import ./flight { Flight }

// Voyages go by name. A score has no flight if it's from before flights were kept, or if its flight
// couldn't be read.
pub data Album { scores: Map<Text, Int> = Map(), flights: Map<Text, Flight> = Map() }

pub fn Album.is_new_best(self, name: Text, flight: Flight) -> Bool {
  claim result
    == ((@scores.get(name) else 0) <= flight.delivered
      and if @flights.get(name) is some(kept) { flight.beats(kept) })

  if flight.delivered < (@scores.get(name) else 0) { return false }
  kept = @flights.get(name) else return true
  flight.beats(kept)
}

fn Album.keep(edit self, name: Text, flight: Flight) {
  claim if old @is_new_best(name, flight) {
    @flights.get(name) == flight and @scores.get(name) == flight.delivered
  } else {
    identical(self, old self)
  }

  // No voyage loses its score or its flight, and none gets a worse one.
  claim every voyage, score in old @scores { @scores.get(voyage) is some(now) and now >= score }
  claim every voyage, kept in old @flights {
    @flights.get(voyage) is some(now) and (now == kept or (voyage == name and not kept.beats(now)))
  }

  if not @is_new_best(name, flight) { return }
  @scores[name] = flight.delivered
  @flights[name] = flight
}

// Takes in the scores and flights of a later album, wherever they're better.
pub fn Album.take_bests(edit self, later: Album) {
  // Whichever album a flight is in, only a better one or a higher score takes its place.
  claim every voyage, kept in old @flights {
    @flights.get(voyage) == kept or @has_bettered(voyage, kept)
  }

  claim every voyage, flight in later.flights {
    (@flights.get(voyage) is some(now) and not flight.beats(now)) or @has_bettered(voyage, flight)
  }

  claim every voyage, score in old @scores { @scores.get(voyage) is some(now) and now >= score }
  claim every voyage, score in later.scores { @scores.get(voyage) is some(now) and now >= score }

  for name, flight in later.flights { @keep(name, flight) }

  // A higher score that has no flight takes the place of a flight too.
  for name, score in later.scores {
    @scores[name] = max(score, @scores.get(name) else 0)
    if @flights.get(name) is some(kept) and kept.delivered < score {
      _ = @flights.swap_remove(name)
    }
  }
}

spec fn Album.has_bettered(self, voyage: Text, flight: Flight) -> Bool {
  (@scores.get(voyage) else 0) > flight.delivered
    or (@flights.get(voyage) is some(now) and now.beats(flight))
}
