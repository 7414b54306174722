// Reading saved text, which may be damaged.
import json
import ../rules/flight { Flight }
import ../rules/plan { Plan }
import ../rules/timetable { Sailing }
import ../rules/voyage { passenger_count }
import ./progress { Progress, hint_count }

// It's none if any part of the text is damaged.
pub fn read_whole(text: Str) -> Progress? {
  progress = try json.try_decode<Progress>(text)
  parts = json.parse(text) catch _ { return none }
  is_damaged = salvage(text) != progress
    or is_garbled(parts.root(), expected_names(parts.root()))
    or progress.plans.any((name, _) => is_garbled(parts.at("plans").at(name), plan_names))
  if is_damaged { none } else { progress }
}

const plan_names: List<Text> = ["launch", "correction"]

// The hints and the album came together, so an older save has neither.
fn expected_names(save: json.Node) -> List<Text> {
  older: List<Text> = ["sailing", "plans", "best", "is_muted"]
  newer: List<Text> = ["hints", "album"]
  if newer.any(name => save.get(name) is not none) { older + newer } else { older }
}

// Decoding skips a name that it doesn't know, which a newer page may have added. That's damage only
// if one of the known names is missing too.
fn is_garbled(part: json.Node, names: [Text]) -> Bool {
  for entry in part.as_object() else json.no_members {
    if not names.has(entry.name) { return names.any(name => part.get(name) is none) }
  }

  false
}

// Every plan, best result, flight and setting that can be read by itself.
pub fn salvage(text: Str) -> Progress? {
  parts = json.parse_with(text, json.Options { allow_duplicates: true }) catch _ { return none }
  var progress = Progress { is_muted: parts.at("is_muted").as_bool() else false }
  if parts.at("sailing").as_text() is some(name) and Sailing.from_name(name) is not none {
    progress.sailing = name
  }

  for entry in parts.at("plans").as_object() else json.no_members {
    progress.plans[entry.name] = json.try_decode<Plan>(entry.value.json()) else continue
  }

  progress.best = salvage_counts(parts.at("best"), passenger_count)
  progress.hints = salvage_counts(parts.at("hints"), hint_count)
  for entry in parts.at("album").as_object() else json.no_members {
    flight = json.try_decode<Flight>(entry.value.json()) else continue
    if is_garbled(entry.value.at("plan"), plan_names) { continue }

    // A flight gives back a score that was lost, and is dropped if it disagrees with one.
    if progress.best.get_or_insert(entry.name, flight.delivered) == flight.delivered {
      progress.album[entry.name] = flight
    }
  }

  progress
}

fn salvage_counts(part: json.Node, most: Int) -> Map<Text, Int> {
  var counts = Map<Text, Int>()
  for entry in part.as_object() else json.no_members {
    count = json.try_decode<Int>(entry.value.json()) else continue
    if 0 <= count <= most { counts[entry.name] = count }
  }

  counts
}
