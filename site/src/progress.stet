// What's kept in the browser between visits.
import json { Json }
import storage
import widgets/toasts
import ./ledger
import ./rules/flight { Flight }
import ./rules/plan { Plan }
import ./rules/timetable { Sailing }
import ./rules/voyage { passenger_count }

pub const hint_count = 3

// Sailings are saved by name, so that the timetable can be put in another order. A best from
// before the album has no flight there. Each new best is saved in the ledger, as a Progress with
// nothing else in it, so the main save has only the bests from before there was a ledger.
data Progress {
  sailing: Text = "",
  plans: Map<Text, Plan> = Map(),
  best: Map<Text, Int> = Map(),
  is_muted: Bool = false,
  hints: Map<Text, Int> = Map(),
  album: Map<Text, Flight> = Map(),
}

Progress is Json

// Returns whether the flight went into the album.
fn Progress.keep(edit self, name: Text, flight: Flight) -> Bool {
  claim result
    == ((old @best.get(name) else 0) <= flight.delivered
      and if old @album.get(name) is some(kept) { flight.beats(kept) })
  claim if result {
    @album.get(name) == flight and @best.get(name) == flight.delivered
  } else {
    identical(self, old self)
  }

  // No voyage loses its score or its flight, and none gets a worse one.
  claim every voyage, score in old @best { @best.get(voyage) is some(now) and now >= score }
  claim every voyage, kept in old @album {
    @album.get(voyage) is some(now) and (now == kept or (voyage == name and not kept.beats(now)))
  }

  if flight.delivered < (@best.get(name) else 0) { return false }
  if @album.get(name) is some(kept) and not flight.beats(kept) { return false }
  @best[name] = flight.delivered
  @album[name] = flight
  true
}

// Takes in the scores and flights of a later save, wherever they're better.
fn Progress.take_bests(edit self, later: Progress) {
  // Whichever save a flight is in, only a better one or a higher score takes its place.
  claim every voyage, kept in old @album {
    @album.get(voyage) == kept or @has_bettered(voyage, kept)
  }

  claim every voyage, flight in later.album {
    (@album.get(voyage) is some(now) and not flight.beats(now)) or @has_bettered(voyage, flight)
  }

  claim every voyage, score in old @best { @best.get(voyage) is some(now) and now >= score }
  claim every voyage, score in later.best { @best.get(voyage) is some(now) and now >= score }

  for name, flight in later.album { _ = @keep(name, flight) }

  // A score is by itself if its flight couldn't be read.
  for name, score in later.best {
    @best[name] = max(score, @best.get(name) else 0)
    if @album.get(name) is some(kept) and kept.delivered < score { _ = @album.swap_remove(name) }
  }
}

spec fn Progress.has_bettered(self, voyage: Text, flight: Flight) -> Bool {
  (@best.get(voyage) else 0) > flight.delivered
    or (@album.get(voyage) is some(now) and now.beats(flight))
}

// Both slots hold the same text. Saves go through `saved`, which counts any damage as unreadable,
// and so keeps that text aside before replacing it. `salvaged` stands in until then.
live saved = storage.slot("progress", Progress {}, from_text: read_whole)
live salvaged = storage.slot("progress", Progress {}, from_text: salvage)

live readable = @saved.found else @salvaged.value

live new_bests = ledger.entries.filter_map(((_, text)) => salvage(text))
live damaged_bests = ledger.entries.filter(((_, text)) => read_whole(text) is none)

live everything = with_bests(@readable, @new_bests)

var has_told_of_damage = false

pub live is_muted = @readable.is_muted

fn with_bests(take progress: Progress, bests: [Progress]) -> Progress {
  for best in bests { progress.take_bests(best) }
  progress
}

fn read_whole(text: Str) -> Progress? {
  progress = try json.try_decode<Progress>(text)
  parts = json.parse(text) catch _ { return none }
  is_damaged = salvage(text) != progress
    or is_garbled(parts.root(), expected_names(parts.root()))
    or progress.plans.any((name, _) => is_garbled(parts.at("plans").at(name), plan_names))
  if is_damaged { none } else { progress }
}

const plan_names: List<Text> = ["launch", "correction"]

// The hints and the album came together, so an older save has neither.
fn expected_names(save: json.Node) -> List<Text> {
  older: List<Text> = ["sailing", "plans", "best", "is_muted"]
  newer: List<Text> = ["hints", "album"]
  if newer.any(name => save.get(name) is not none) { older + newer } else { older }
}

// Decoding skips a name that it doesn't know, which a newer page may have added. That's damage only
// if one of the known names is missing too.
fn is_garbled(part: json.Node, names: [Text]) -> Bool {
  for entry in part.as_object() else json.no_members {
    if not names.has(entry.name) { return names.any(name => part.get(name) is none) }
  }

  false
}

// Every plan, best result, flight and setting that can be read by itself.
fn salvage(text: Str) -> Progress? {
  parts = json.parse_with(text, json.Options { allow_duplicates: true }) catch _ { return none }
  var progress = Progress { is_muted: parts.at("is_muted").as_bool() else false }
  if parts.at("sailing").as_text() is some(name) and Sailing.from_name(name) is not none {
    progress.sailing = name
  }

  for entry in parts.at("plans").as_object() else json.no_members {
    progress.plans[entry.name] = json.try_decode<Plan>(entry.value.json()) else continue
  }

  progress.best = salvage_counts(parts.at("best"), passenger_count)
  progress.hints = salvage_counts(parts.at("hints"), hint_count)
  for entry in parts.at("album").as_object() else json.no_members {
    flight = json.try_decode<Flight>(entry.value.json()) else continue
    if is_garbled(entry.value.at("plan"), plan_names) { continue }

    // A flight gives back a score that was lost, and is dropped if it disagrees with one.
    if progress.best.get_or_insert(entry.name, flight.delivered) == flight.delivered {
      progress.album[entry.name] = flight
    }
  }

  progress
}

fn salvage_counts(part: json.Node, most: Int) -> Map<Text, Int> {
  var counts = Map<Text, Int>()
  for entry in part.as_object() else json.no_members {
    count = json.try_decode<Int>(entry.value.json()) else continue
    if 0 <= count <= most { counts[entry.name] = count }
  }

  counts
}

task watch_for_damage {
  run while @saved.is_unreadable or not @damaged_bests.is_empty()

  @salvaged.read_again()
  tell_of_damage()
}

fn tell_of_damage() {
  if @has_told_of_damage { return }
  @has_told_of_damage = true
  notice = if @everything == (Progress {}) {
    "Your saved progress couldn't be read, so this is a fresh start."
  } else {
    "Part of your saved progress couldn't be read. The rest has been kept."
  }

  toasts.show(notice, kind: :warning, duration: 0s)
}

// A tab that was frozen may not have heard of the newest text.
pub fn catch_up() {
  @saved.read_again()
  if @saved.is_unreadable { @salvaged.read_again() }
  ledger.read_again()
}

fn tend_ledger() {
  ledger.try_unsaved()
  for (key, text) in copy @damaged_bests {
    tell_of_damage()
    ledger.mend(key, json.encode(salvage(text) else Progress {}))
  }
}

// This rewrites the whole of the main save, so it's only for what the player has just done in this
// window. They can't be doing something else in another.
fn save(change: pure fn(edit Progress)) {
  catch_up()
  tend_ledger()
  if not @saved.is_unreadable { return @saved.change(change) }

  tell_of_damage()
  var progress = copy @readable
  change(edit progress)

  // A slot won't replace unreadable text with its default, so name the voyage that's implied.
  if progress == (Progress {}) { progress.sailing = last_sailing().name }
  @saved.set(progress)
}

pub fn last_sailing() -> Sailing { Sailing.from_name(@readable.sailing) else :night_mail }

pub fn plan_for(sailing: Sailing) -> Plan? { @readable.plans.get(sailing.name) }

// The most passengers that a finished trip has delivered.
pub fn best_on(sailing: Sailing) -> Int? { @everything.best.get(sailing.name) }

pub fn flight_on(sailing: Sailing) -> Flight? { @everything.album.get(sailing.name) }

pub fn hints_on(sailing: Sailing) -> Int { @readable.hints.get(sailing.name) else 0 }

pub fn save_sailing(sailing: Sailing) { save(progress => progress.sailing = sailing.name) }

pub fn save_plan(sailing: Sailing, plan: Plan) {
  save(progress => {
    progress.sailing = sailing.name
    progress.plans[sailing.name] = plan
  })
}

// Returns whether it's a new best. It's judged against the newest save, which may be another tab's.
pub fn save_result(sailing: Sailing, flight: Flight) -> Bool {
  // A flight ends by itself, while the player may be changing the main save in another window.
  claim never uses save

  catch_up()
  tend_ledger()
  var so_far = copy @everything, entry = Progress {}
  if not so_far.keep(sailing.name, flight) { return false }
  _ = entry.keep(sailing.name, flight)
  ledger.add(json.encode(entry))
  true
}

// Another tab may have taken more.
pub fn save_hints(sailing: Sailing, taken: Int) {
  save(progress => {
    progress.hints[sailing.name] = max(taken, progress.hints.get(sailing.name) else 0)
  })
}

pub fn save_muted(muted: Bool) { save(progress => progress.is_muted = muted) }
