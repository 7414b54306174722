// What's saved, in the shape that players' browsers hold it.
import json { Json }
import ../rules/album { Album }
import ../rules/flight { Flight }
import ../rules/plan { Plan }

pub const hint_count = 3

// Sailings are saved by name, so that the timetable can be put in another order. The main save and
// the ledger's entries both have this shape.
pub data Progress {
  sailing: Text = "",
  plans: Map<Text, Plan> = Map(),
  best: Map<Text, Int> = Map(),
  is_muted: Bool = false,
  hints: Map<Text, Int> = Map(),
  album: Map<Text, Flight> = Map(),
}

pub Progress is Json

pub fn Progress.bests(self) -> Album { Album { scores: @best, flights: @album } }
