// A finger on a dial's slider, which may mean to turn it or to scroll the page.
import test_tabs { BrowserTab, css }
import ./helpers { enabled, open_plan, readings, shown_plan, stored, whole_dial }
import ./rules/samples { nudged_winner }

with test_tabs

const winning_readings: List<Text> = ["22 Jan 2303", "29.7° left", "5.00 km/s"]

// Puts a finger on a slider, `share` of the way along it, and moves it through each offset.
fn swipe(tab: BrowserTab, dial: Str, share: F64, offsets: [(F64, F64)]) {
  box = tab.bounding_box(dial)
  (x, y) = (box.width * share, box.height / 2.0)
  tab.finger_down(dial, x, y)
  top = tab.bounding_box(dial).y
  for (right, down) in offsets {
    scrolled = top - tab.bounding_box(dial).y
    tab.finger_move(dial, x + right, y + down + scrolled)
  }

  tab.finger_up()
}

fn has_scrolled(tab: BrowserTab) -> Bool { tab.bounding_box(css("h1")).y < 0.0 }

test "a swipe up from a slider scrolls and keeps Redo, and a sideways drag is one step" {
  tab = open_plan(nudged_winner, device: :phone)
  for button in ["Speed: one step up", "Undo"] { tab.tap(button) }
  swipe(tab, "Direction", 0.8, [(0.0, -150.0)])
  expect has_scrolled(tab) and readings(tab) == winning_readings
  expect tab.value("Direction") == "-297"
  expect tab.texts(css(".count")) == ["5 of 5 on course"] and enabled(tab) == ["Redo"]

  tab.scroll_by(css("#chart"), 0.0, -2000.0)
  tab.tap("Redo")
  expect readings(tab)[2] == "5.01 km/s"
  swipe(tab, "Direction", 0.5, [(80.0, 0.0)])
  expect readings(tab)[1].ends_with("right")
  tab.tap("Undo")
  expect readings(tab) == ["22 Jan 2303", "29.7° left", "5.01 km/s"]
}

test "in a pause, a swipe up from a slider leaves the correction and its save alone" {
  tab = open_plan(nudged_winner, device: :phone)
  for button in ["Launch", "Pause"] { tab.tap(button) }
  swipe(tab, "Correction date", 0.5, [(0.0, -150.0)])
  expect readings(tab)[0] == "15 Apr 2303" and tab.is_disabled("Undo")
  tab.reload()
  expect shown_plan(tab) == nudged_winner
}

// Each is a path of offsets, in pixels to the right and down.
const scrolls: List<List<(F64, F64)>> = [
  [(0.0, -90.0)],
  [(0.0, 40.0)],
  [(-40.0, -60.0)],
  [(60.0, -60.0)],
  [(0.0, -30.0), (90.0, -40.0)],
  [(9.0, 0.0), (9.0, -90.0)],
]

// Everything that a scroll has to leave alone. Redo and "Put my plan back" are on the screen.
fn state(tab: BrowserTab) -> (Text, Map<Text, Text>) { (tab.screen(), stored(tab)) }

const ways_to_the_dials: List<List<Text>> = [
  ["Start over"],
  ["Speed: one step up", "Speed: one step up", "Undo", "Correction (planned)"],
  ["Launch", "Pause", "Nudge speed: one step up", "Nudge speed: one step up", "Undo"],
]

test "no swipe that scrolls changes anything, from any dial or its buttons" {
  set_time_limit(3m)
  tab = open_plan(nudged_winner, device: :phone)
  for button in each(ways_to_the_dials) { tab.tap(button) }
  tab.set_frame_rate(10)
  before = state(tab)
  for dial in tab.texts(css(".dial-label")) {
    for index, path in scrolls {
      tab.scroll_by(css("#chart"), 0.0, -2000.0)
      swipe(tab, dial, 0.15 + 0.14 * F64(index), path)
      expect state(tab) == before
    }

    tab.scroll_by(css("#chart"), 0.0, -2000.0)
    swipe(tab, "{dial}: one step up", 0.5, scrolls[0])
    expect has_scrolled(tab) and state(tab) == before
  }
}

test "a second finger that lands on a slider during a scroll doesn't turn it" {
  tab = open_plan(nudged_winner, device: :phone)
  before = state(tab)
  label = css(".dial-label", text: "Direction")
  tab.finger_down(label, 20.0, 5.0)
  tab.finger_move(label, 20.0, -35.0)
  tab.finger_down("Speed", 200.0, 8.0, finger: 2)
  for finger in [2, 1] { tab.finger_up(finger: finger) }
  expect state(tab) == before
}

// Direction's slider is 3,600 tenths long, apart from the width of its thumb.
test "a tap, or a swipe that starts more sideways than up, sets the dial in one step and scrolls nothing" {
  set_time_limit(120s)
  tab = open_plan(nudged_winner, device: :phone)
  length = tab.bounding_box("Direction").width - 16.0
  turns: List<List<(F64, F64)>> = [
    [],
    [(0.0, -5.0)],
    [(-70.0, 0.0)],
    [(60.0, -50.0)],
    [(30.0, 0.0), (40.0, -90.0)],
  ]
  for path in turns {
    swipe(tab, "Direction", 0.5, path)
    heading = tab.value("Direction").to_float() else panic("it's a slider")
    expect heading.is_near(3600.0 * (path.last()?.0 else 0.0) / length, 20.0)
    expect not has_scrolled(tab)
    tab.tap("Undo")
    expect readings(tab) == winning_readings and enabled(tab) == ["Redo"]
  }
}

test "a tap that's just off a slider sets it, since a finger is wider than a point" {
  tab = open_plan(nudged_winner, device: :phone)
  group = whole_dial("Direction")
  (dial, slider) = (tab.bounding_box(group), tab.bounding_box("Direction"))
  y = each(slider.y - 3.0, slider.y + slider.height + 3.0)
  tab.finger_down(group, slider.x + slider.width * 0.8 - dial.x, y - dial.y)
  tab.finger_up()
  expect readings(tab)[1] == "115.1° right"
}
