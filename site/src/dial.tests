// A finger on a dial's slider, which may mean to turn it or to scroll the page.
import test_tabs { BrowserTab, css }
import ./helpers { enabled, nudged_winner, open_phone, readings, shown_plan }

with test_tabs

const winning_readings: List<Text> = ["22 Jan 2303", "29.7° left", "5.00 km/s"]

// Puts a finger on a slider, `share` of the way along it, and moves it through each offset.
fn swipe(tab: BrowserTab, dial: Str, share: F64, offsets: [(F64, F64)]) {
  box = tab.bounding_box(dial)
  (x, y) = (box.width * share, box.height / 2.0)
  tab.finger_down(dial, x, y)
  for (right, down) in offsets {
    now = tab.bounding_box(dial)
    tab.finger_move(dial, x + right, box.y - now.y + y + down)
  }

  tab.finger_up()
}

fn has_scrolled(tab: BrowserTab) -> Bool { tab.bounding_box(css("h1")).y < 0.0 }

test "a swipe up from a slider scrolls and keeps Redo, and a sideways drag is one step" {
  tab = open_phone(nudged_winner)
  for button in ["Speed: one step up", "Undo"] { tab.tap(button) }
  swipe(tab, "Direction", 0.8, [(0.0, -150.0)])
  expect has_scrolled(tab) and readings(tab) == winning_readings
  expect tab.value("Direction") == "-297"
  expect tab.texts(css(".count")) == ["5 of 5 on course"] and enabled(tab) == ["Redo"]

  tab.scroll_by(css("#chart"), 0.0, -2000.0)
  tab.tap("Redo")
  expect readings(tab)[2] == "5.01 km/s"
  swipe(tab, "Direction", 0.5, [(80.0, 0.0)])
  expect readings(tab)[1].ends_with("right")
  tab.tap("Undo")
  expect readings(tab) == ["22 Jan 2303", "29.7° left", "5.01 km/s"]
}

test "in a pause, a swipe up from a slider leaves the correction and its save alone" {
  tab = open_phone(nudged_winner)
  for button in ["Launch", "Pause"] { tab.tap(button) }
  swipe(tab, "Correction date", 0.5, [(0.0, -150.0)])
  expect readings(tab)[0] == "15 Apr 2303" and tab.is_disabled("Undo")
  tab.reload()
  expect shown_plan(tab) == nudged_winner
}
