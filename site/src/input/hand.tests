import test_tabs { BrowserTab, css, open_tab }
import ../helpers { open_plan, outlooks, pixel_of, point_at, readings, shown_plan, shows }
import ../rules/plan { Plan }
import ../rules/samples { night_mail, nudged_winner }
import ../rules/timetable { Sailing, opening_launch }

with test_tabs

const opening_route = night_mail.route_of(Plan { launch: opening_launch(night_mail) })
const opening_readings: List<Text> = ["1 Jan 2303", "straight ahead", "4.00 km/s"]

// Where the second passenger's bead is at first, and the middle of their ring.
fn bead_and_ring() -> (Vector, Vector) {
  passenger = night_mail.passengers[1]
  nearest = passenger.approach_to(opening_route, passenger.world) else panic("they do wake")
  (opening_route.ships[nearest.week].position, passenger.world.orbit.position_at(F64(nearest.week)))
}

fn drag_bead_to_ring(tab: BrowserTab) {
  (bead, ring) = bead_and_ring()
  point_at(tab, bead)
  tab.pointer_down()
  for step in 1..=4 { point_at(tab, bead.toward(ring, F64(step) / 4.0)) }
}

test "dragging a bead into its ring puts that passenger on course, and keeps the one before" {
  tab = open_tab("/")
  expect outlooks(tab)[0] == "on course" and outlooks(tab)[1] != "on course"
  drag_bead_to_ring(tab)
  tab.pointer_up()
  expect outlooks(tab)[..2] == ["on course", "on course"]

  // Once it has been let go, the route stays where it is.
  dropped = readings(tab)
  point_at(tab, Vector { x: 5.0, y: 5.0 })
  tab.press("escape")
  expect readings(tab) == dropped and dropped != opening_readings
}

test "Escape puts back a drag that's under way" {
  tab = open_tab("/")
  drag_bead_to_ring(tab)
  tab.press("escape")
  point_at(tab, Vector { x: 5.0, y: 5.0 })
  tab.pointer_up()
  expect readings(tab) == opening_readings
}

test "launching by a key in the middle of a drag flies the route as it stands" {
  tab = open_tab("/")
  drag_bead_to_ring(tab)
  dragged = readings(tab)
  tab.press("l")
  point_at(tab, Vector { x: 5.0, y: 5.0 })
  tab.press("d")
  point_at(tab, Vector { x: 4.0, y: 5.0 })
  tab.pointer_up()
  expect readings(tab) == dragged
}

test "pointing at the route shows a handle, and neither a click nor a drag in space moves it" {
  tab = open_tab("/")
  (bead, _) = bead_and_ring()
  expect not shows(tab, bead, "#f6eedc")
  point_at(tab, bead)
  expect shows(tab, bead, "#f6eedc")
  tab.pointer_down()
  tab.pointer_up()

  point_at(tab, Vector { x: -10.0, y: 4.0 })
  tab.pointer_down()
  point_at(tab, bead)
  tab.pointer_up()
  expect readings(tab) == opening_readings
}

test "a second finger is ignored, and an interrupted touch is put back" {
  tab = open_tab("/")
  (bead, ring) = bead_and_ring()
  (from, to) = (pixel_of(tab, bead), pixel_of(tab, ring))
  tab.finger_down(css("#chart"), from.x, from.y)
  tab.finger_down(css("#chart"), from.x + 5.0, from.y, finger: 2)
  tab.finger_move(css("#chart"), to.x, to.y, finger: 2)
  tab.finger_up(finger: 2)
  expect readings(tab) == opening_readings
  tab.finger_move(css("#chart"), to.x, to.y)
  expect readings(tab) != opening_readings
  tab.cancel_touch()
  expect readings(tab) == opening_readings
}

test "on a crowded phone, a finger that's nearer a faint bead still takes the glowing one" {
  tab = open_tab("/")
  tab.resize(390, 760)
  (bead, ring) = bead_and_ring()
  (from, to) = (pixel_of(tab, bead) - Vector { y: 15.0 }, pixel_of(tab, ring) - Vector { y: 15.0 })
  tab.finger_down(css("#chart"), from.x, from.y)
  tab.finger_move(css("#chart"), to.x, to.y)
  expect outlooks(tab)[..2] == ["on course", "on course"]
}

test "opening the help in the middle of a drag leaves the route where it is" {
  tab = open_tab("/")
  drag_bead_to_ring(tab)
  dragged = readings(tab)
  tab.press("?")
  tab.point_at(css("dialog"), 40.0, 60.0)
  tab.pointer_up()
  tab.click("Got it")
  expect readings(tab) == dragged
}

test "a drag that began on one voyage can't put its plan on another" {
  tab = open_tab("/")
  drag_bead_to_ring(tab)
  tab.press_in(css(".current"), "enter")
  tab.press_in("The Milk Run", "enter")
  chosen = readings(tab)
  tab.press("escape")
  expect readings(tab) == chosen
}

test "picking up the route leaves a plan on offer, and moving it ends the offer" {
  tab = open_plan(nudged_winner)
  tab.click("Start over")
  point_at(tab, bead_and_ring().0)
  tab.pointer_down()
  expect tab.is_visible("Put my plan back")
  point_at(tab, bead_and_ring().1)
  expect not tab.is_visible("Put my plan back")
}

test "a plan that's put back while the route is held isn't dragged away again" {
  tab = open_plan(nudged_winner)
  tab.click("Start over")
  point_at(tab, bead_and_ring().0)
  tab.pointer_down()
  tab.press_in("Put my plan back", "enter")
  point_at(tab, bead_and_ring().1)
  tab.press("escape")
  tab.pointer_up()
  expect shown_plan(tab) == nudged_winner
}

// Picks up the route, does something by the keyboard, and then puts everything back.
fn interrupt_drag(tab: BrowserTab, interrupt: fn()) {
  point_at(tab, bead_and_ring().0)
  tab.pointer_down()
  expect tab.count(css(".grabbed")) == 1
  interrupt()
  is_in_reach = tab.count(css("dialog")) == 0 and tab.is_visible("Launch")
  was_put_back = tab.count(css(".controls:has(.put-back:focus)")) == 1
  expect tab.count(css(".grabbed")) == if is_in_reach and not was_put_back { 1 } else { 0 }

  tab.pointer_up()
  for key in ["escape", "d"] { tab.press(key) }
  tab.click("Start over")
}

// It finds the controls by Tab, so it also tries any that's added later.
test "a drag lasts just as long as the route is in reach, whichever control or key is pressed" {
  set_time_limit(120s)
  tab = open_tab("/")
  for key in ["l", "d", "?", "shift"] { interrupt_drag(tab, () => tab.press(key)) }

  var tabs = 0, was_last = false
  while not was_last {
    interrupt_drag(tab, () => {
      tab.focus(css(".current"))
      for _ in 0..tabs { tab.press("tab") }
      was_last = tab.is_focused("Launch")
      tab.press("enter")
    })

    tabs += 1
  }
}

test "dragging the launch doesn't undo what a key has just done to the correction" {
  tab = open_tab("/")
  tab.click("Correction")
  tab.click("Plan a correction")
  tab.type("Correction date", "900")
  drag_bead_to_ring(tab)
  tab.press_in("Nudge speed", "right")
  point_at(tab, bead_and_ring().0)
  tab.pointer_up()
  expect readings(tab) == ["1 Oct 2319", "straight ahead", "0.01 km/s"]
}
