// The new bests, which are saved as one entry each. A browser has no lock on its storage, so if two
// windows write to one key at once, one write is lost. Each entry therefore gets a new key, and no
// window saves anything else there.
import json
import page
import storage
import ../rules/flight { Flight }
import ../rules/timetable { Sailing }
import ./progress { Progress }
import ./salvage { read_whole, salvage }

const prefix = "best/"

var stored = read_stored()

// These found no room, and are tried again at each save.
var unsaved = Map<Text, Text>()

live other_tabs = storage.watch(prefix, on.outside_change: read_again())

// Each entry's key and text, oldest first.
live entries = (@stored.map(entry_of) + @unsaved.map(entry_of)).sorted()
live damaged_entries = @entries.filter(((_, text)) => read_whole(text) is none)

// All that can be read of each entry, oldest first.
pub live bests = @entries.filter_map(((_, text)) => salvage(text)?.bests())

pub live is_damaged = not @damaged_entries.is_empty()
pub live has_unsaved = not @unsaved.is_empty()

fn entry_of(key: Text, text: Text) -> (Text, Text) { (key, text) }

fn read_stored() -> Map<Text, Text> {
  var texts = Map<Text, Text>()
  for key in Storage.keys(:local) {
    if key.starts_with(prefix) and Storage.get(:local, key) is some(text) { texts[key] = text }
  }

  texts
}

pub fn read_again() {
  texts = read_stored()
  if texts != @stored { @stored = texts }
}

pub fn add(sailing: Sailing, flight: Flight) {
  @unsaved["{prefix}{Clock.now().ms().zero_pad(15)}-{page.uuid()}"] = entry_text(sailing, flight)
  store_unsaved()
}

// An entry is written as a save that has nothing but this best.
fn entry_text(sailing: Sailing, flight: Flight) -> Text {
  var entry = Progress {}
  entry.best[sailing.name] = flight.delivered
  entry.album[sailing.name] = flight
  json.encode(entry)
}

// Stores the entries that found no room, and mends those that are damaged.
pub fn repair() {
  store_unsaved()
  for (key, text) in copy @damaged_entries { mend(key, text) }
}

fn store_unsaved() {
  for key, text in copy @unsaved {
    if Storage.set(:local, key, text) {
      @stored[key] = text
      _ = @unsaved.swap_remove(key)
    }
  }
}

// Leaves just the sound part of a damaged entry, if there's room to keep its text aside first.
fn mend(key: Str, text: Str) {
  sound_part = json.encode(salvage(text) else Progress {})
  if Storage.set(:local, "unread/{key}", @stored.get(key))
      and Storage.set(:local, key, sound_part) {
    read_again()
  }
}
