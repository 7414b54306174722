import json
import test_tabs { BrowserTab, css, open_tab }
import ./helpers {
  click_each, enabled, open_plan, open_saved, pick, point_at, readings, shown_plan,
}
import ./rules/flight { Flight }
import ./rules/plan { Correction, Launch, Plan }
import ./rules/samples { night_mail, nudged_winner, opening_aim, unnudged }
import ./rules/timetable { Sailing }
import ./rules/vector { Vector }

with test_tabs

// Picks up Mr. Pym's bead, moves it about, and keeps hold of it.
fn drag_bead(tab: BrowserTab) {
  before = shown_plan(tab)
  (route, pym) = (night_mail.route_of(before), night_mail.passengers[1])
  bead = route.ships[pym.approach_to(route, pym.world)?.week else panic("he does wake")].position
  point_at(tab, bead)
  tab.pointer_down()
  for step in 1..=3 { point_at(tab, bead + Vector { x: 0.2, y: 0.1 } * F64(step)) }
  expect tab.value("Speed") != "{before.launch.speed}"
}

// Drags a slider through several settings, and keeps hold of it.
fn drag_slider(tab: BrowserTab, dial: Str) {
  tab.point_at(dial, 130.0, 8.0)
  tab.pointer_down()
  for x in [140.0, 150.0, 135.0] { tab.point_at(dial, x, 8.0) }
}

test "a press, a drag of a slider and a drag of the route are a step each, until a reload" {
  tab = open_tab("/")
  expect enabled(tab).is_empty()
  for _ in 0..2 { tab.click("Speed: one step up") }
  drag_slider(tab, "Direction")
  tab.pointer_up()
  drag_bead(tab)
  tab.pointer_up()
  for _ in 0..3 { tab.click("Undo") }
  expect readings(tab) == ["1 Jan 2303", "straight ahead", "4.01 km/s"]

  drag_bead(tab)
  tab.press("escape")
  tab.pointer_up()
  tab.click("Redo")
  expect readings(tab) == ["1 Jan 2303", "straight ahead", "4.02 km/s"]
  tab.click("Speed: one step up")
  expect enabled(tab) == ["Undo"]
  tab.reload()
  expect readings(tab)[2] == "4.03 km/s" and enabled(tab).is_empty()
}

test "a slider that's dragged back to where it was keeps Redo, even if it's let go elsewhere" {
  tab = open_tab("/")
  drag_slider(tab, "Direction")
  tab.pointer_up()
  click_each(tab, ["Speed: one step up", "Undo"])
  drag_slider(tab, "Direction")
  tab.pointer_up()
  expect enabled(tab) == ["Undo", "Redo"]

  before = readings(tab)
  drag_slider(tab, "Speed")
  tab.hover(css("#chart"))
  tab.pointer_up()
  click_each(tab, ["Speed: one step up", "Undo"])
  expect readings(tab)[2] == "1.00 km/s"
  tab.click("Undo")
  expect readings(tab) == before
}

test "a finger's drag of a slider is one step, though another finger comes and goes" {
  tab = open_tab("/")
  tab.finger_down("Direction", 130.0, 8.0)
  tab.finger_move("Direction", 160.0, 8.0)
  tab.finger_down(css("h1"), 5.0, 5.0, finger: 2)
  tab.finger_up(finger: 2)
  tab.finger_move("Direction", 200.0, 8.0)
  tab.finger_up()
  expect tab.value("Direction") != "0"
  tab.click("Undo")
  expect shown_plan(tab) == opening_aim and enabled(tab) == ["Redo"]
}

test "a slider that goes away while it's held doesn't run the later steps together" {
  tab = open_tab("/")
  drag_slider(tab, "Direction")
  tab.press("l")
  tab.pointer_up()
  tab.press("d")
  click_each(tab, ["Speed: one step up", "Speed: one step up", "Undo"])
  expect tab.value("Speed") == "401"
}

test "each press of a key is one step, however long it's held" {
  tab = open_tab("/")
  tab.press_in("Speed", "right")
  tab.key_down("right")
  for _ in 0..3 { tab.key_repeat("right") }
  tab.key_down("up")
  for key in ["right", "up"] { tab.key_up(key) }
  var speeds: List<Text> = [tab.value("Speed")]
  for _ in 0..3 {
    tab.press("ctrl+z")
    speeds.push(tab.value("Speed"))
  }

  expect speeds == ["406", "405", "401", "400"]
}

test "Undo and Redo give a whole plan on either tab, save it, and end the offer" {
  tab = open_plan(nudged_winner)
  tab.click("Hint 1 of 3")
  pick(tab, "Forty Winks")
  expect enabled(tab).is_empty()
  pick(tab, "The Night Mail")
  tab.click("Undo")
  expect shown_plan(tab) == nudged_winner and tab.is_visible("5 of 5 on course")
  expect tab.is_visible("Hint 2 of 3")
  tab.click("Correction (planned)")
  tab.click("Redo")
  expect shown_plan(tab) == unnudged

  tab.click("Start over")
  expect tab.is_visible("Put my plan back")
  tab.click("Undo")
  expect shown_plan(tab) == unnudged and not tab.is_visible("Put my plan back")
  tab.click("Undo")
  tab.reload()
  expect shown_plan(tab) == nudged_winner and enabled(tab).is_empty()
  expect tab.is_visible("Hint 2 of 3")
}

test "the keys work after a button has disabled itself, and the help lists them" {
  tab = open_tab("/")
  tab.click("Speed: one step up")
  tab.click("Undo")
  tab.press("ctrl+shift+z")
  expect tab.value("Speed") == "401"
  tab.press_in("Speed", "ctrl+z")
  expect tab.value("Speed") == "400"
  tab.click("How to play")
  keys = tab.texts(css("dialog dl"))[1].replace(" ", "")
  expect keys.contains("Undo,inthedockorwhilepausedCtrlZ")
  expect keys.contains("Redo,inthedockorwhilepausedCtrlShiftZ")
}

test "the dock's steps are out of reach in flight, on the report and behind a dialog" {
  tab = open_tab("/")
  click_each(tab, ["Speed: one step up", "Speed: one step up", "Undo"])
  key = each("ctrl+z", "ctrl+shift+z")
  for button in ["How to play", "Got it", css(".current"), "Close", "Launch", "Skip to end"] {
    tab.click(button)
    if button is not "Got it" | "Close" { tab.press(key) }
  }

  tab.click("Aim again")
  expect tab.value("Speed") == "401" and enabled(tab) == ["Undo", "Redo"]
}

test "what leaves the plan as it was is no step, and keeps Redo" {
  tab = open_tab("/")
  tab.click("Speed: one step up")
  tab.click("Undo")
  click_each(tab, ["Start over", "Launch", "Correct the course", "Skip to end", "Aim again"])

  drag_bead(tab)
  tab.press("escape")
  tab.pointer_up()
  expect enabled(tab) == ["Redo"]
}

test "all that a flight changed is one step, however the flight is left" {
  tab = open_plan(unnudged)
  click_each(tab, ["Launch", "Correct the course"])
  tab.type("Correction date", "110")
  tab.type("Nudge speed", "17")
  if each(true, false) {
    tab.click("Back to dock")
  } else {
    click_each(tab, ["Skip to end", "Next voyage"])
    expect enabled(tab).is_empty()
    pick(tab, "The Night Mail")
  }

  tab.click("Undo")
  expect shown_plan(tab) == unnudged and enabled(tab) == ["Redo"]
  tab.click("Redo")
  expect shown_plan(tab) == nudged_winner
}

test "a drag that ends in a launch is a step apart from the flight's" {
  tab = open_tab("/")
  drag_bead(tab)
  dragged = shown_plan(tab)
  tab.press("l")
  tab.pointer_up()
  click_each(tab, ["Correct the course", "Back to dock", "Undo"])
  expect shown_plan(tab) == dragged
  tab.click("Undo")
  expect shown_plan(tab) == opening_aim
}

test "Undo in the middle of a drag takes back the drag, and lets go" {
  tab = open_tab("/")
  drag_bead(tab)
  dragged = shown_plan(tab)
  tab.press("ctrl+z")
  point_at(tab, Vector { x: -5.0 })
  tab.pointer_up()
  expect shown_plan(tab) == opening_aim
  tab.click("Redo")
  expect shown_plan(tab) == dragged
}

test "Undo and Redo move the launch and the correction past each other" {
  early = Plan {
    launch: Launch { week: 0, heading: 0, speed: 400 },
    correction: Correction { week: 1, heading: 0, speed: 5 },
  }

  tab = open_plan(early)
  click_each(tab, ["Start over", "Undo"])
  expect shown_plan(tab) == early
  tab.click("Redo")
  expect shown_plan(tab) == opening_aim
}

test "a plan from another tab is no step, and doesn't change this tab's" {
  (first, second) = (open_tab("/"), open_tab("/"))
  first.click("Speed: one step up")
  pick(first, "Forty Winks")
  second.type("Speed", "612")
  pick(first, "The Night Mail")
  first.click("Speed: one step up")
  var speeds = List<Text>()
  for button in ["Undo", "Undo", "Redo", "Redo"] {
    first.click(button)
    speeds.push(first.value("Speed"))
  }

  expect speeds == ["612", "400", "401", "613"]
}

test "a hundred steps go back and forward, beside a full album" {
  set_time_limit(3m)
  flight = Flight { plan: nudged_winner, delivered: 5, had_hints: true, kept_piano: false }
  tab = open_saved(
    json.fill(
      `{"plans":?,"best":?,"album":?}`,
      Map.of(Sailing.all, it => (Text(it.name), opening_aim)),
      Map.of(Sailing.all, it => (Text(it.name), 5)),
      Map.of(Sailing.all, it => (Text(it.name), flight)),
    )
  )

  tab.focus("Speed")
  for (key, speed) in [("right", "500"), ("ctrl+z", "400"), ("ctrl+shift+z", "500")] {
    for _ in 0..100 { tab.press(key) }
    expect tab.value("Speed") == speed
  }
}
