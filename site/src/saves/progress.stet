// What's saved, in the shape that players' browsers hold it.
import json { Json }
import ../rules/flight { Flight }
import ../rules/plan { Plan }

pub const hint_count = 3

// Sailings are saved by name, so that the timetable can be put in another order. A best from
// before the album has no flight there. Each new best is saved in the ledger, as a Progress with
// nothing else in it, so the main save has only the bests from before there was a ledger.
pub data Progress {
  sailing: Text = "",
  plans: Map<Text, Plan> = Map(),
  best: Map<Text, Int> = Map(),
  is_muted: Bool = false,
  hints: Map<Text, Int> = Map(),
  album: Map<Text, Flight> = Map(),
}

pub Progress is Json

// Returns whether the flight went into the album.
pub fn Progress.keep(edit self, name: Text, flight: Flight) -> Bool {
  claim result
    == ((old @best.get(name) else 0) <= flight.delivered
      and if old @album.get(name) is some(kept) { flight.beats(kept) })
  claim if result {
    @album.get(name) == flight and @best.get(name) == flight.delivered
  } else {
    identical(self, old self)
  }

  // No voyage loses its score or its flight, and none gets a worse one.
  claim every voyage, score in old @best { @best.get(voyage) is some(now) and now >= score }
  claim every voyage, kept in old @album {
    @album.get(voyage) is some(now) and (now == kept or (voyage == name and not kept.beats(now)))
  }

  if flight.delivered < (@best.get(name) else 0) { return false }
  if @album.get(name) is some(kept) and not flight.beats(kept) { return false }
  @best[name] = flight.delivered
  @album[name] = flight
  true
}

// Takes in the scores and flights of a later save, wherever they're better.
pub fn Progress.take_bests(edit self, later: Progress) {
  // Whichever save a flight is in, only a better one or a higher score takes its place.
  claim every voyage, kept in old @album {
    @album.get(voyage) == kept or @has_bettered(voyage, kept)
  }

  claim every voyage, flight in later.album {
    (@album.get(voyage) is some(now) and not flight.beats(now)) or @has_bettered(voyage, flight)
  }

  claim every voyage, score in old @best { @best.get(voyage) is some(now) and now >= score }
  claim every voyage, score in later.best { @best.get(voyage) is some(now) and now >= score }

  for name, flight in later.album { _ = @keep(name, flight) }

  // A score is by itself if its flight couldn't be read.
  for name, score in later.best {
    @best[name] = max(score, @best.get(name) else 0)
    if @album.get(name) is some(kept) and kept.delivered < score { _ = @album.swap_remove(name) }
  }
}

spec fn Progress.has_bettered(self, voyage: Text, flight: Flight) -> Bool {
  (@best.get(voyage) else 0) > flight.delivered
    or (@album.get(voyage) is some(now) and now.beats(flight))
}
