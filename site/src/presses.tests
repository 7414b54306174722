// The second half of a double tap or click.
import test_tabs { BrowserTab, css, wait }
import ./helpers { open_phone, open_plan, readings, shown_plan, unnudged }
import ./rules/plan { Plan }
import ./rules/vector { Vector }

with test_tabs

type Device = phone | laptop

fn open_on(device: Device, plan: Plan) -> BrowserTab {
  if device == :phone { return open_phone(plan) }
  tab = open_plan(plan)
  tab.resize(1366, 650)
  tab
}

// Presses whatever is at a point of the window.
fn press_at(tab: BrowserTab, device: Device, spot: Vector) {
  page = tab.bounding_box(css("body"))
  (x, y) = (spot.x - page.x, spot.y - page.y)
  if device == :phone {
    tab.finger_down(css("body"), x, y)
    tab.finger_up()
  } else {
    tab.point_at(css("body"), x, y)
    tab.pointer_down()
    tab.pointer_up()
  }
}

// Brings the control into view, and gives the point that's `share` of the way along it.
fn spot_on(tab: BrowserTab, control: Str, share: F64 = 0.5) -> Vector {
  tab.hover(control)
  box = tab.bounding_box(control)
  Vector { x: box.x + box.width * share, y: box.y + box.height / 2.0 }
}

fn press_twice(tab: BrowserTab, device: Device, control: Str) {
  wait(1s)
  spot = spot_on(tab, control)
  press_at(tab, device, spot)
  wait(200ms)
  press_at(tab, device, spot)
}

test "a double press on Back to dock keeps the plan, and one on a step button, Undo or Redo counts" {
  set_time_limit(120s)
  device = each(Device.all)
  tab = open_on(device, unnudged)
  tab.set_frame_rate(10)
  for button in ["Launch", "Pause"] { tab.click(button) }
  press_twice(tab, device, "Back to dock")
  expect shown_plan(tab) == unnudged and tab.is_disabled("Undo")
  expect tab.texts(css(".manifest h2")) == ["2 of 5 on course"]

  for (control, heading) in [("Direction: one step up", 29.5), ("Undo", 29.7), ("Redo", 29.5)] {
    press_twice(tab, device, control)
    expect readings(tab)[1] == "{heading}° left"
  }
}
