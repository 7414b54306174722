// What's kept in the browser between visits. The page reads and saves through this file, which puts
// the main save and the ledger of new bests together.
import ./rules/album { Album }
import ./rules/flight { Flight }
import ./rules/plan { Plan }
import ./rules/timetable { Sailing }
import ./saves/ledger
import ./saves/main_save
import ./saves/notices
import ./saves/progress { Progress }

live album = merged(main_save.contents.bests(), ledger.bests)

pub live is_muted = main_save.contents.is_muted

fn merged(take oldest: Album, later: [Album]) -> Album {
  for bests in later { oldest.take_bests(bests) }
  oldest
}

pub fn last_sailing() -> Sailing { main_save.sailing() }

pub fn plan_for(sailing: Sailing) -> Plan? { main_save.contents.plans.get(sailing.name) }

pub fn hints_on(sailing: Sailing) -> Int { main_save.contents.hints.get(sailing.name) else 0 }

// The most passengers that a finished trip has delivered.
pub fn best_on(sailing: Sailing) -> Int? { @album.scores.get(sailing.name) }

pub fn flight_on(sailing: Sailing) -> Flight? { @album.flights.get(sailing.name) }

pub fn save_sailing(sailing: Sailing) { save(progress => progress.sailing = sailing.name) }

pub fn save_plan(sailing: Sailing, plan: Plan) {
  save(progress => {
    progress.sailing = sailing.name
    progress.plans[sailing.name] = plan
  })
}

// Another tab may have taken more.
pub fn save_hints(sailing: Sailing, taken: Int) {
  save(progress => {
    progress.hints[sailing.name] = max(taken, progress.hints.get(sailing.name) else 0)
  })
}

pub fn save_muted(muted: Bool) { save(progress => progress.is_muted = muted) }

// Returns whether it's a new best. It's judged against the newest save, which may be another tab's.
pub fn save_result(sailing: Sailing, flight: Flight) -> Bool {
  // A flight ends by itself, while the player may be changing the main save in another window.
  claim never uses main_save.rewrite

  prepare_to_save()
  if not @album.is_new_best(sailing.name, flight) { return false }
  ledger.add(sailing, flight)
  if ledger.has_unsaved { notices.tell_of_unsaved_best() }
  true
}

// This rewrites the whole of the main save, so it's only for what the player has just done in this
// window. They can't be doing something else in another.
fn save(change: pure fn(edit Progress)) {
  prepare_to_save()
  if main_save.is_damaged { report_damage() }
  main_save.rewrite(change)
}

fn prepare_to_save() {
  catch_up()
  if ledger.is_damaged { report_damage() }
  ledger.repair()
}

// A tab that was frozen may not have heard of the newest text.
pub fn catch_up() {
  main_save.read_again()
  ledger.read_again()
}

task watch_for_damage {
  run while main_save.is_damaged or ledger.is_damaged

  main_save.salvage_again()
  report_damage()
}

fn report_damage() {
  notices.tell_of_damage(main_save.contents == (Progress {}) and @album == (Album {}))
}
