// The saved text of each new best. A browser has no lock on its storage, so if two windows write to
// one key at once, one write is lost. Each entry therefore gets a new key, and no window saves
// anything else there.
import page
import storage
import widgets/toasts

const prefix = "best/"

var stored = read_stored()

// These found no room, and are tried again at each save.
var unsaved = Map<Text, Text>()

live other_tabs = storage.watch(prefix, on.outside_change: read_again())

// Each entry's key and text, oldest first.
pub live entries = (@stored.map(entry_of) + @unsaved.map(entry_of)).sorted()

fn entry_of(key: Text, text: Text) -> (Text, Text) { (key, text) }

fn read_stored() -> Map<Text, Text> {
  var texts = Map<Text, Text>()
  for key in Storage.keys(:local) {
    if key.starts_with(prefix) and Storage.get(:local, key) is some(text) { texts[key] = text }
  }

  texts
}

pub fn read_again() {
  texts = read_stored()
  if texts != @stored { @stored = texts }
}

pub fn add(text: Text) {
  @unsaved["{prefix}{Clock.now().ms().zero_pad(15)}-{page.uuid()}"] = text
  try_unsaved()
  if not @unsaved.is_empty() {
    toasts.show("Your new best couldn't be saved on this device.", kind: :error, duration: 0s)
  }
}

pub fn try_unsaved() {
  for key, text in copy @unsaved {
    if Storage.set(:local, key, text) {
      @stored[key] = text
      _ = @unsaved.swap_remove(key)
    }
  }
}

// Leaves just the sound part of a damaged entry, if there's room to keep its text aside first.
pub fn mend(key: Str, sound_part: Str) {
  if Storage.set(:local, "unread/{key}", @stored.get(key))
      and Storage.set(:local, key, sound_part) {
    read_again()
  }
}
