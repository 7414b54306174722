// What's kept in the browser between visits.
import storage
import widgets/toasts
import ./rules/album { Album }
import ./rules/flight { Flight }
import ./rules/plan { Plan }
import ./rules/timetable { Sailing }
import ./saves/ledger
import ./saves/progress { Progress }
import ./saves/salvage { read_whole, salvage }

// Both slots hold the same text. Saves go through `saved`, which counts any damage as unreadable,
// and so keeps that text aside before replacing it. `salvaged` stands in until then.
live saved = storage.slot("progress", Progress {}, from_text: read_whole)
live salvaged = storage.slot("progress", Progress {}, from_text: salvage)

live readable = @saved.found else @salvaged.value

live album = with_bests(@readable.bests(), ledger.bests)

var has_told_of_damage = false

pub live is_muted = @readable.is_muted

fn with_bests(take oldest: Album, later: [Album]) -> Album {
  for bests in later { oldest.take_bests(bests) }
  oldest
}

task watch_for_damage {
  run while @saved.is_unreadable or ledger.is_damaged

  @salvaged.read_again()
  tell_of_damage()
}

fn tell_of_damage() {
  if @has_told_of_damage { return }
  @has_told_of_damage = true
  notice = if @readable == (Progress {}) and @album == (Album {}) {
    "Your saved progress couldn't be read, so this is a fresh start."
  } else {
    "Part of your saved progress couldn't be read. The rest has been kept."
  }

  toasts.show(notice, kind: :warning, duration: 0s)
}

// A tab that was frozen may not have heard of the newest text.
pub fn catch_up() {
  @saved.read_again()
  if @saved.is_unreadable { @salvaged.read_again() }
  ledger.read_again()
}

fn repair_ledger() {
  if ledger.is_damaged { tell_of_damage() }
  ledger.repair()
}

// This rewrites the whole of the main save, so it's only for what the player has just done in this
// window. They can't be doing something else in another.
fn save(change: pure fn(edit Progress)) {
  catch_up()
  repair_ledger()
  if not @saved.is_unreadable { return @saved.change(change) }

  tell_of_damage()
  var progress = copy @readable
  change(edit progress)

  // A slot won't replace unreadable text with its default, so name the voyage that's implied.
  if progress == (Progress {}) { progress.sailing = last_sailing().name }
  @saved.set(progress)
}

pub fn last_sailing() -> Sailing { Sailing.from_name(@readable.sailing) else :night_mail }

pub fn plan_for(sailing: Sailing) -> Plan? { @readable.plans.get(sailing.name) }

// The most passengers that a finished trip has delivered.
pub fn best_on(sailing: Sailing) -> Int? { @album.scores.get(sailing.name) }

pub fn flight_on(sailing: Sailing) -> Flight? { @album.flights.get(sailing.name) }

pub fn hints_on(sailing: Sailing) -> Int { @readable.hints.get(sailing.name) else 0 }

pub fn save_sailing(sailing: Sailing) { save(progress => progress.sailing = sailing.name) }

pub fn save_plan(sailing: Sailing, plan: Plan) {
  save(progress => {
    progress.sailing = sailing.name
    progress.plans[sailing.name] = plan
  })
}

// Returns whether it's a new best. It's judged against the newest save, which may be another tab's.
pub fn save_result(sailing: Sailing, flight: Flight) -> Bool {
  // A flight ends by itself, while the player may be changing the main save in another window.
  claim never uses save

  catch_up()
  repair_ledger()
  if not @album.is_new_best(sailing.name, flight) { return false }
  ledger.add(sailing, flight)
  if ledger.has_unsaved {
    toasts.show("Your new best couldn't be saved on this device.", kind: :error, duration: 0s)
  }

  true
}

// Another tab may have taken more.
pub fn save_hints(sailing: Sailing, taken: Int) {
  save(progress => {
    progress.hints[sailing.name] = max(taken, progress.hints.get(sailing.name) else 0)
  })
}

pub fn save_muted(muted: Bool) { save(progress => progress.is_muted = muted) }
