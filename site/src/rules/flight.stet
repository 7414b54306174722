// A finished flight, as the album keeps it.
import json { Json }
import ./logbook { logbook }
import ./plan { FlyablePlan }
import ./trip { Trip }
import ./voyage { Voyage, passenger_count }

pub type Score = Int where 0 <= it <= passenger_count

// The plan is the one that was flown, with any correction that was made on the way.
pub data Flight { plan: FlyablePlan, delivered: Score, had_hints: Bool, kept_piano: Bool }
  where kept_piano or plan.correction is not none

pub Flight is Json

pub fn Flight.of(trip: Trip, had_hints: Bool) -> Flight {
  require trip.is_over()
  claim result.plan == trip.plan and result.delivered == trip.delivered()
  claim result.had_hints == had_hints
  claim result.kept_piano == (logbook(trip).count(entry => entry.event == :corrected) == 0)

  kept_piano = trip.piano_throw() is none
  Flight { plan: trip.plan, delivered: trip.delivered(), had_hints, kept_piano }
}

// The flight calculation has no chance in it, so the plan is enough to bring the whole trip back.
pub fn Flight.replay(self, voyage: Voyage) -> Trip {
  claim result.is_over()

  var trip = Trip(voyage, @plan)
  trip.launch()
  trip.advance_to(trip.route.last_week())
  trip
}

// The album shows the very trip that was flown. A correction with no speed is dropped as the ship
// goes on, so a trip can't come to its end with one.
pub proof fn replays_exactly(trip: Trip, had_hints: Bool) {
  require trip.is_over(), trip.plan.correction?.speed != 0
  claim identical(Flight.of(trip, had_hints).replay(trip.voyage), trip)
}

pub fn Flight.beats(self, other: Flight) -> Bool {
  claim result
    == if @delivered != other.delivered {
      @delivered > other.delivered
    } else if @had_hints != other.had_hints {
      other.had_hints
    } else {
      @kept_piano and not other.kept_piano
    }

  @rank() > other.rank()
}

fn Flight.rank(self) -> (Int, Bool, Bool) { (@delivered, not @had_hints, @kept_piano) }
