// The second half of a double tap or click.
import test_tabs { BrowserTab, css, wait }
import ../helpers {
  Device, click_each, open_flight, open_plan, readings, shown_plan, stored, tally,
}
import ../rules/samples { nudged_winner, opening_aim, unnudged }
import ../rules/vector { Vector }

with test_tabs

// Presses whatever is at a point of the window.
fn press_at(tab: BrowserTab, device: Device, spot: Vector) {
  top = css(if tab.count(css("dialog")) > 0 { "dialog:last-of-type" } else { "body" })
  box = tab.bounding_box(top)
  (x, y) = (spot.x - box.x, spot.y - box.y)
  if device == :phone {
    tab.finger_down(top, x, y)
    tab.finger_up()
  } else {
    tab.point_at(top, x, y)
    tab.pointer_down()
    tab.pointer_up()
  }
}

// Brings the control into view, and gives the point that's `share` of the way along it.
fn spot_on(tab: BrowserTab, control: Str, share: F64 = 0.5) -> Vector {
  tab.hover(control)
  box = tab.bounding_box(control)
  Vector { x: box.x + box.width * share, y: box.y + box.height / 2.0 }
}

fn press_twice(tab: BrowserTab, device: Device, control: Str) {
  wait(1s)
  spot = spot_on(tab, control)
  press_at(tab, device, spot)
  wait(200ms)
  press_at(tab, device, spot)
}

test "a double press on Back to dock keeps the plan, and one on a step button, Undo or Redo counts" {
  set_time_limit(120s)
  device = each(Device.phone, :laptop)
  tab = open_plan(unnudged, device: device)
  tab.set_frame_rate(10)
  click_each(tab, ["Launch", "Pause"])
  press_twice(tab, device, "Back to dock")
  expect shown_plan(tab) == unnudged and tab.is_disabled("Undo")
  expect tally(tab) == "2 of 5 on course"

  for (control, heading) in [("Direction: one step up", 29.5), ("Undo", 29.7), ("Redo", 29.5)] {
    press_twice(tab, device, control)
    expect readings(tab)[1] == "{heading}° left"
  }
}

test "two quick presses of Enter take two hints, but a double tap takes one" {
  tab = open_plan(opening_aim)
  tab.press_in("Hint 1 of 3", "enter")
  wait(200ms)
  tab.press("enter")
  expect readings(tab) == ["22 Jan 2303", "29.7° left", "4.00 km/s"]
  expect tab.is_visible("Hint 3 of 3")
  tab.close()

  phone = open_plan(opening_aim, device: :phone)
  press_twice(phone, :phone, "Hint 1 of 3")
  expect readings(phone) == ["22 Jan 2303", "straight ahead", "4.00 km/s"]
  expect phone.is_visible("Hint 2 of 3")
}

// This goes through every button that puts something else on the screen, apart from Launch and
// Pause, which stay where they are.
const tour: List<Text> = [
  "Launch", "Pause", "Keep the piano", "Correct the course", "Back to dock",
  "Correction (planned)", "Keep the piano", "Plan a correction", "The fling",
  "Hint 1 of 3", "Put my plan back", "Start over", "Hint 2 of 3", "How to play", "Got it",
  "Launch", "Pause", "Skip to end", "Aim again",
  ".current", open_flight, "Close this flight", open_flight, "Use this plan",
  ".current", "Close", ".current", "Fever Dream", "Launch", "Pause", "Skip to end", "Next voyage",
]

test "wherever a button is pressed twice, the second press changes nothing" {
  set_time_limit(3m)
  (device, share) = (each(Device.phone, :laptop), each(0.15, 0.5, 0.85))
  tab = open_plan(nudged_winner, device: device)
  tab.set_frame_rate(4)
  for name in tour {
    if name is "Launch" | "Pause" {
      tab.click(name)
      continue
    }

    wait(1s)
    spot = spot_on(tab, if name.starts_with(".") { css(name) } else { copy name }, share: share)
    press_at(tab, device, spot)
    once = (tab.screen(), stored(tab))
    wait(300ms)
    press_at(tab, device, spot + Vector { x: 3.0, y: -6.0 })
    culprit = if (tab.screen(), stored(tab)) == once { "" } else { "pressing {name} twice" }
    expect culprit == ""
    wait(1s)
  }
}
