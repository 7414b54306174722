// The one key that has the plans, the hints and the settings. It also has any bests from before
// there was a ledger.
import storage
import ../rules/timetable { Sailing }
import ./progress { Progress }
import ./salvage { read_whole, salvage }

// Both slots read the same text. Saves go through the strict one, which counts any damage as
// unreadable, and so keeps that text aside before replacing it. The lenient one stands in until
// then.
live strict_slot = storage.slot("progress", Progress {}, from_text: read_whole)
live lenient_slot = storage.slot("progress", Progress {}, from_text: salvage)

// All that can be read of it.
pub live contents = @strict_slot.found else @lenient_slot.value

pub live is_damaged = @strict_slot.is_unreadable

pub fn sailing() -> Sailing { Sailing.from_name(@contents.sailing) else :night_mail }

pub fn read_again() {
  @strict_slot.read_again()
  if @is_damaged { salvage_again() }
}

pub fn salvage_again() { @lenient_slot.read_again() }

pub fn rewrite(change: pure fn(edit Progress)) {
  if not @is_damaged { return @strict_slot.change(change) }

  var progress = copy @contents
  change(edit progress)

  // A slot won't replace unreadable text with its default, so name the voyage that's implied.
  if progress == (Progress {}) { progress.sailing = sailing().name }
  @strict_slot.set(progress)
}
