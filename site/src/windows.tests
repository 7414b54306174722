// Two windows that save at the same moment. A browser tells each window of the other's writes a
// little late, and keeps the last write to each key. So here each window has a storage of its own,
// and the test carries the writes across.
import json
import test_tabs { BrowserTab, open_blank_tab }
import ./helpers { kept_figures, listed, nudged_figures, nudged_winner, pick }

with test_tabs

fn stored(tab: BrowserTab) -> Map<Text, Text> {
  Map.of(tab.stored_keys(:local), key => (copy key, tab.stored(:local, key) else ""))
}

fn load(tab: BrowserTab, texts: Map<Text, Text>) {
  for key in tab.stored_keys(:local) { tab.store(:local, key, none, is_heard: false) }
  for key, text in texts { tab.store(:local, key, text, is_heard: false) }
  tab.visit("/")
}

fn open_window(name: Str, texts: Map<Text, Text>) -> BrowserTab {
  tab = open_blank_tab(browser: name)
  load(tab, texts)
  tab
}

// What's stored once each window's writes since `start` have arrived, in that order.
fn after_writes(start: Map<Text, Text>, windows: [Map<Text, Text>]) -> Map<Text, Text> {
  var texts = start
  for window in windows {
    texts.retain((key, _) => window.has(key) or not start.has(key))
    for key, text in window {
      if start.get(key) != text { texts[key] = text }
    }
  }

  texts
}

const with_winner: Map<Text, Text> =
  Map.of(["progress"], key => (Text(key), json.fill(`{"plans":{"night_mail":?}}`, nudged_winner)))

test "a new best and a dial that's turned in another window at that moment are both kept" {
  set_time_limit(120s)
  (flyer, other) = (open_window("flyer", with_winner), open_window("other", with_winner))
  pick(other, "Forty Winks")
  for button in ["Launch", "Skip to end"] { flyer.click(button) }
  other.type("Direction", "123")
  expect flyer.is_visible("New best")

  (ending, turn) = (stored(flyer), stored(other))
  for order in [[ending, turn], [turn, ending]] {
    load(flyer, after_writes(with_winner, order))
    expect listed(flyer) == "Best: 5 of 5, No hints" and kept_figures(flyer) == nudged_figures
    pick(flyer, "Forty Winks")
    expect flyer.value("Direction") == "123"
  }
}
