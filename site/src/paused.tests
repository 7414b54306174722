// Undo and Redo while the ship is paused in flight.
import random
import test_tabs { BrowserTab, becomes_true, css, wait }
import ./helpers {
  click_afresh, click_each, enabled, expect_in_sight, instruments, open_plan, outlooks, point_at,
  readings, setting, shown_correction, shown_plan, shows, tally,
}
import ./rules/plan { Correction, Launch, Plan }
import ./rules/samples { night_mail, nudged_winner, unnudged }
import ./rules/timetable { Sailing }
import ./rules/vector { Vector }

with test_tabs

// This is on 1 Jan 2316.
const late_nudge = Correction { week: 720, heading: 0, speed: 10 }

fn launch_and_pause(plan: Plan) -> BrowserTab {
  tab = open_plan(plan)
  tab.set_frame_rate(10)
  click_each(tab, ["Launch", "Pause"])
  tab
}

fn pause_in(tab: BrowserTab, year: Str) {
  expect becomes_true(20s, () => instruments(tab)[0].ends_with(year))
  tab.click("Pause")
}

// Takes hold of a slider and moves it through each setting. A pixel is too coarse to pick a week.
fn drag_through(tab: BrowserTab, dial: Str, settings: [Int]) {
  tab.point_at(dial, 130.0, 8.0)
  tab.pointer_down()
  for setting in settings { tab.type(dial, "{setting}") }
  tab.pointer_up()
}

fn mend_and_slip(tab: BrowserTab) {
  expect tab.is_disabled("Undo") and tab.is_disabled("Redo")
  tab.click("Correct the course")
  drag_through(tab, "Correction date", [300, 110])
  drag_through(tab, "Nudge speed", [30, 17])
  expect tally(tab) == "5 of 5 on course"
  drag_through(tab, "Nudge speed", [40, 60])
  expect tally(tab) == "1 of 5 on course"
}

test "Undo takes back a slip of a dial, on the same date, and Redo makes it again" {
  tab = launch_and_pause(unnudged)
  mend_and_slip(tab)
  paused_on = tab.value("Look ahead")
  juno = night_mail.passengers[2]
  on_winning_route = night_mail.route_of(nudged_winner).ships[juno.wakes() + 3].position
  for (button, speed, served) in [("Undo", "0.17", 5), ("Redo", "0.60", 1)] {
    tab.click(button)
    expect readings(tab) == ["15 Apr 2303", "straight ahead", "{speed} km/s"]
    expect tally(tab) == "{served} of 5 on course"
    expect outlooks(tab).count(outlook => outlook == "on course") == served
    expect shows(tab, on_winning_route, "#ff8f70") == (served == 5)
    expect tab.is_visible("Resume") and tab.value("Look ahead") == paused_on
  }
}

test "on a phone, Undo and Redo stay in sight with the chart, the count and the dials" {
  tab = launch_and_pause(unnudged)
  tab.resize(390, 800)
  tab.click("Correct the course")
  for (dial, setting) in [("Correction date", 110), ("Nudge speed", 17), ("Nudge speed", 60)] {
    drag_through(tab, dial, [setting])
    for control in [dial, "Undo", "Redo"] { expect_in_sight(tab, control) }
  }

  for (button, served) in [("Undo", 5), ("Redo", 1), ("Keep the piano", 2), ("Undo", 1)] {
    tab.click(button)
    expect tally(tab) == "{served} of 5 on course"
    for control in ["Undo", "Redo"] { expect_in_sight(tab, control) }
  }
}

test "the keys go through a flight's steps, which are one step back in the dock" {
  tab = launch_and_pause(unnudged)
  mend_and_slip(tab)
  for _ in 0..4 { tab.press("ctrl+z") }
  expect shown_correction(tab) is none and tally(tab) == "2 of 5 on course"
  expect enabled(tab) == ["Redo"]
  for _ in 0..3 { tab.press("ctrl+shift+z") }
  expect shown_correction(tab) == nudged_winner.correction

  tab.click("Skip to end")
  tab.press(each("ctrl+z", "ctrl+shift+z"))
  expect tab.is_visible("The Night Mail: 5 of 5 delivered")
  click_each(tab, ["Aim again", css(".current"), "Open best flight: The Night Mail"])
  expect tab.has_text(css("figcaption"), "a nudge of 0.17 km/s on 15 Apr 2303")
  click_each(tab, ["Close this flight", "Close", "Undo"])
  expect shown_plan(tab) == unnudged and enabled(tab) == ["Redo"]
  tab.click("Redo")
  expect shown_plan(tab) == nudged_winner
}

test "keeping the piano and dragging a bead are a step each, and Undo saves the plan" {
  tab = launch_and_pause(nudged_winner)
  tab.click("Keep the piano")
  expect tally(tab) == "2 of 5 on course"
  tab.click("Undo")
  expect shown_correction(tab) == nudged_winner.correction

  (route, juno) = (night_mail.route_of(nudged_winner), night_mail.passengers[2])
  bead = route.ships[juno.approach_to(route, juno.world)?.week else panic("she wakes")].position
  point_at(tab, bead)
  tab.pointer_down()
  for step in 1..=3 { point_at(tab, bead + Vector { x: 0.3, y: 0.2 } * F64(step)) }
  tab.pointer_up()
  expect shown_correction(tab) != nudged_winner.correction
  tab.click("Undo")
  expect shown_correction(tab) == nudged_winner.correction and enabled(tab) == ["Redo"]

  click_each(tab, ["Nudge speed: one step up", "How to play"])
  tab.press("ctrl+z")
  tab.click("Got it")
  expect readings(tab)[2] == "0.18 km/s" and enabled(tab) == ["Undo"]
  tab.click("Undo")
  tab.reload()
  expect shown_plan(tab) == nudged_winner
}

test "steps last from one pause to the next, and the keys do nothing while the ship moves" {
  tab = launch_and_pause(Plan { ..unnudged, correction: late_nudge })
  click_each(tab, ["Nudge speed: one step up", "Nudge speed: one step up", "Resume"])
  expect not tab.is_visible("Undo")
  tab.press("ctrl+z")
  pause_in(tab, "2305")
  expect readings(tab)[2] == "0.12 km/s" and outlooks(tab)[4] == "2.48 AU off"
  for (speed, miss) in [("0.11 km/s", "2.47 AU off"), ("0.10 km/s", "2.45 AU off")] {
    tab.click("Undo")
    expect readings(tab)[2] == speed and outlooks(tab)[4] == miss
  }

  expect enabled(tab) == ["Redo"]
  tab.click("Resume")
  tab.press("ctrl+shift+z")
  pause_in(tab, "2307")
  tab.click("Redo")
  expect readings(tab)[2] == "0.11 km/s"
}

test "each launch starts with no steps, and a flight that's all undone keeps the dock's Redo" {
  tab = open_plan(unnudged)
  click_each(tab, ["Speed: one step up", "Speed: one step up", "Undo", "Launch", "Pause"])
  expect enabled(tab).is_empty()
  click_each(tab, ["Correct the course", "Nudge speed: one step up", "Undo", "Undo"])
  click_each(tab, ["Back to dock", "Launch", "Pause"])
  expect enabled(tab).is_empty()
  click_each(tab, ["Back to dock", "Redo"])
  expect shown_plan(tab) == Plan { launch: Launch { ..unnudged.launch, speed: 502 } }
}

test "once the piano is thrown, neither brings it back nor changes its throw" {
  tab = launch_and_pause(nudged_winner)
  click_each(tab, ["Nudge speed: one step up", "Keep the piano", "Undo", "Resume"])
  pause_in(tab, "2304")
  before = outlooks(tab)
  expect tab.is_disabled("Undo") and tab.is_disabled("Redo")
  tab.press(each("ctrl+z", "ctrl+shift+z"))
  expect tab.is_visible("The piano went overboard on 15 Apr 2303. There isn't another.")
  expect outlooks(tab) == before
  tab.click("Back to dock")
  expect shown_plan(tab).correction?.speed == 18
  tab.click("Undo")
  expect shown_plan(tab) == nudged_winner
}

test "Undo stops at a plan whose correction is in the past, even one with no speed" {
  tab = launch_and_pause(nudged_winner)
  tab.type("Nudge speed", each("0", "10"))
  for (dial, setting) in [("Correction date", "720"), ("Nudge speed", "20")] {
    tab.type(dial, setting)
  }

  tab.click("Resume")
  pause_in(tab, "2304")
  tab.click("Undo")
  before = readings(tab)
  tab.press("ctrl+z")
  expect readings(tab) == before and before[0] == "1 Jan 2316" and enabled(tab) == ["Redo"]
  tab.click("Redo")
  expect readings(tab)[2] == "0.20 km/s"
}

test "Redo doesn't throw the piano in the past" {
  tab = launch_and_pause(unnudged)
  click_each(tab, ["Correct the course", "Nudge speed: one step up", "Undo", "Undo", "Resume"])
  pause_in(tab, "2304")
  tab.press("ctrl+shift+z")
  expect enabled(tab).is_empty() and tab.is_enabled("Correct the course")
}

test "dropping a correction with no speed is no step, and keeps Redo" {
  tab = launch_and_pause(Plan { ..unnudged, correction: late_nudge })
  for speed in ["0", "25"] { tab.type("Nudge speed", speed) }
  click_each(tab, ["Undo", "Resume"])
  pause_in(tab, "2304")
  expect shown_correction(tab) is none and enabled(tab) == ["Undo", "Redo"]
  (button, speed) = each(("Undo", 10), ("Redo", 25))
  tab.click(button)
  expect shown_correction(tab) == Correction { ..late_nudge, speed } and tab.is_disabled(button)
}

test "what the launch drops is no step in flight, and the dock's Undo gives it back" {
  plan = Plan { ..unnudged, correction: Correction { ..late_nudge, speed: 0 } }
  tab = launch_and_pause(plan)
  expect shown_correction(tab) is none and enabled(tab).is_empty()
  click_each(tab, ["Back to dock", "Undo"])
  expect shown_plan(tab) == plan
}

test "Undo or resuming in the middle of a drag ends its step" {
  tab = launch_and_pause(Plan { ..unnudged, correction: late_nudge })
  tab.point_at("Nudge speed", 130.0, 8.0)
  tab.pointer_down()
  tab.point_at("Nudge speed", 0.0, 8.0)
  expect readings(tab)[2] == "0.00 km/s"
  is_resumed = each(false, true)
  if is_resumed {
    for _ in 0..2 { tab.press("l") }
  }

  tab.press("ctrl+z")
  tab.pointer_up()
  expect shown_correction(tab) == late_nudge and enabled(tab) == ["Redo"]
  tab.click("Redo")
  expect shown_correction(tab) == Correction { ..late_nudge, speed: 0 }
}

type PauseMove = start_or_keep | faster | slower | later | earlier | undo | redo | fly | relaunch

// Each move takes a browser some time, so there are a few long runs, with Undo and Redo drawn most.
fn moves_from(seed: u64) -> List<PauseMove> {
  var rng = random.new(seed)
  choices = PauseMove.all.map(move => move) + [PauseMove.undo, :undo, :redo]
  List.filled_by(80, _ => choices[rng.below(choices.size)])
}

// The model keeps a list of the flight's steps, and asks the page only for the date.
test "a flight's steps are a list, as far as time allows, and one step in the dock" {
  set_time_limit(3m)
  moves = moves_from(each(1, 2, 3, 4))
  var launched: Correction? = Correction { week: 104, heading: 0, speed: 1 }
  tab = launch_and_pause(Plan { ..unnudged, correction: launched })
  tab.set_frame_rate(30)
  var correction = copy launched, made = List<(Correction?, Correction?)>(), done = 0
  var today = setting(tab, "Look ahead")
  for move in moves {
    before = copy correction
    match move {
      :undo | :redo => {
        tab.press(if move == :undo { "ctrl+z" } else { "ctrl+shift+z" })
        if move == :undo and done > 0 and can_swap(correction, made[done - 1].0, today) {
          done -= 1
          correction = made[done].0
        } else if move == :redo and done < made.size and can_swap(correction, made[done].1, today) {
          correction = made[done].1
          done += 1
        }
      }
      :fly | :relaunch => {
        if move == :relaunch {
          click_afresh(tab, "Back to dock")
          (launched, made, done) = (correction, [], 0)
        }

        tab.press("l")
        if move == :fly { wait(70ms) }
        tab.press("l")
        today = setting(tab, "Look ahead")
        if correction?.speed == 0 { correction = none }
      }
      else => if can_swap(correction, none, today) {
        correction = change(tab, move, correction, today)
        if correction != before {
          made.truncate(done)
          made.push((before, correction))
          done += 1
        }
      }
    }

    expect setting(tab, "Look ahead") == today and tab.is_visible("Resume")
    expect shown_correction(tab)
      == if can_swap(correction, none, today) { correction } else { none }
    expect tab.is_enabled("Undo") == (done > 0 and can_swap(correction, made[done - 1].0, today))
    expect tab.is_enabled("Redo")
      == (done < made.size and can_swap(correction, made[done].1, today))
  }

  click_afresh(tab, "Back to dock")
  expect shown_plan(tab).correction == correction
  if correction != launched {
    tab.click("Undo")
    expect shown_plan(tab) == Plan { ..unnudged, correction: launched }
  }
}

fn can_swap(old_one: Correction?, new_one: Correction?, today: Int) -> Bool {
  [old_one, new_one].all(correction => correction is not some(it) or it.week > today)
}

// Presses the move's button, and returns the correction that it should give.
fn change(tab: BrowserTab, move: PauseMove, correction: Correction?, today: Int) -> Correction? {
  it = correction else {
    click_afresh(tab, "Correct the course")
    return Correction { week: today + 1, heading: 0, speed: 0 }
  }

  (button, changed) = match move {
    :faster => ("Nudge speed: one step up", some(Correction { ..it, speed: it.speed + 1 }))
    :slower =>
      ("Nudge speed: one step down", some(Correction { ..it, speed: max(it.speed - 1, 0) }))
    :later => ("Correction date: one step up", some(Correction { ..it, week: it.week + 1 }))
    :earlier => (
      "Correction date: one step down",
      some(Correction { ..it, week: max(it.week - 1, today + 1) }),
    )
    else => ("Keep the piano", none)
  }

  click_afresh(tab, button)
  changed
}
