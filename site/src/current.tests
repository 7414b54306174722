// No claim covers a function that's added to current.stet, so these tests work the page's controls
// and keys, and watch for a trip that goes back.
import json
import test_tabs { BrowserTab, becomes_true, css, open_blank_tab }
import ./helpers { click_afresh, click_each, instruments, load, main_save_of, open_plan, outlooks }
import ./input/keys { commands }
import ./rules/calendar { month_text }
import ./rules/flight { Flight }
import ./rules/samples { nudged_winner, opening_aim, recorded_winner }

with test_tabs

test "the sound button brings back neither Aunt Ottilie nor the piano" {
  tab = open_plan(nudged_winner)
  tab.set_frame_rate(10)
  tab.click("Launch")
  expect becomes_true(5s, () => tab.has_text(css(".instruments"), "2305"))
  tab.click("Pause")
  date = instruments(tab)[0]
  tab.click("Turn sound off")
  expect instruments(tab)[0] == date and date.ends_with("2305")
  expect outlooks(tab)[0] == "delivered"
  expect tab.texts(css(".correction"))
    == ["The piano went overboard on 15 Apr 2303. There isn't another."]
}

const months = List.filled_by(1201, month => month_text(month * 4))

// What the page says has happened. `piano` is the date of its throw.
data Past { month: Int, delivered: List<Bool>, piano: Text? }

// It's none in the dock. In flight there are five outlooks, the date, the speed and the correction.
fn past(tab: BrowserTab) -> Past? {
  match tab.texts(
    css(".outlook, .instruments dd, .correction, .report :is(.postmark b, figcaption)")
  ) {
    texts if texts.size == 8 => Past {
      month: months.find(texts[5]) else panic("that isn't a date"),
      delivered: texts[..5].map(outlook => outlook == "delivered"),
      piano: texts[7].cut_text("went overboard on ").1.map(rest => Text(rest.cut('.').0)),
    }
    texts if tab.is_visible("Aim again") => Past {
      month: months.size,
      delivered: texts[..5].map(mark => mark == "Delivered"),
      piano: texts[5].cut_text(" on ").1.map(date => Text(date)),
    }
    else => none
  }
}

fn may_start_over(name: Str) -> Bool {
  name is "Back to dock" | "d" | "Aim again" | "Next voyage" | "Use this plan"
    or Sailing.all[1..].any(other => other.title == name)
}

// `name` is the control or the key that `step` presses.
fn check_step(tab: BrowserTab, name: Str, step: fn()) {
  earlier = past(tab)
  step()
  carried_on = match (earlier, past(tab)) {
    (none, none) => true
    (some(_), none) => may_start_over(name)
    (none, some(after)) => name is "Launch" | "l" and not after.delivered.has(true)
    (some(before), some(after)) => after.month >= before.month
      and every who in 0..5 { after.delivered[who] or not before.delivered[who] }
      and (before.piano is none or after.piano == before.piano)
  }

  culprit = if carried_on { "" } else { "pressing {name}" }
  expect culprit == ""
}

type Situation =
  | flying
  | paused
  | help
  | voyages
  | album
  | unplanned
  | correcting
  | over
  | docked
  | planning

// Each situation comes after Aunt Ottilie has left. The piano is thrown by a plan that's made in
// flight, so that a copy of the trip from its launch would differ even at its end. The save is
// damaged, so that the notice's button is there too.
const save = json.fill(
  `{"plans":{"night_mail":?},"best":9,"album":{"night_mail":?}}`,
  recorded_winner,
  Flight { plan: opening_aim, delivered: 1, had_hints: false, kept_piano: true },
)

fn enter(tab: BrowserTab, situation: Situation) {
  load(tab, main_save_of(save))
  tab.set_frame_rate(10)
  tab.click("Launch")
  if situation is not :unplanned | :correcting {
    tab.click("Correct the course")
    for button in ["Nudge speed: one step up", "Resume"] { click_afresh(tab, button) }
  }

  expect becomes_true(5s, () => outlooks(tab)[0] == "delivered")
  match situation {
    :flying => {}
    :paused | :unplanned => tab.click("Pause")
    :help => tab.click("How to play")
    :voyages => tab.click(css(".current"))
    :album => for button in [css(".current"), "Open best flight: The Night Mail"] {
      click_afresh(tab, button)
    }
    :correcting => tab.click("Correct the course")
    :over => tab.click("Skip to end")
    :docked => tab.click("Back to dock")
    :planning => click_each(tab, ["Back to dock", "Correction (planned)"])
  }
}

// Takes each step in the situation, which is entered again whenever one has changed its buttons.
fn try_each(tab: BrowserTab, situation: Situation, names: [Text], step: fn(Str)) {
  buttons = tab.texts(css("button"))
  for name in names {
    if tab.texts(css("button")) != buttons { enter(tab, situation) }
    step(name)
  }
}

// They're found by Tab, so any that's added later is tried too.
fn controls(tab: BrowserTab) -> List<Text> {
  within = if tab.count(css("dialog")) > 0 { "dialog:last-of-type" } else { "body" }
  control =
    "{within} :is(button, input, select, textarea, summary, a):not(:disabled, [tabindex='-1'])"
  count = tab.count(css(control))
  var names = List<Text>()
  while names.size < count {
    check_step(tab, "tab", () => tab.press("tab"))
    if tab.count(css("{control}:focus")) == 0 { continue }
    name = tab.name_of(css(":focus"))
    if not names.has(name) { names.push(name) }
  }

  names
}

test "no control takes a trip back, though some start a new one" {
  set_time_limit(5m)
  (tab, situation) = (open_blank_tab(), each(Situation.all))
  enter(tab, situation)
  try_each(tab, situation, controls(tab), name => {
    tab.focus(name)
    if tab.count(css("input:focus")) == 1 {
      for key in ["end", "home"] { check_step(tab, name, () => tab.press(key)) }
    }

    check_step(tab, name, () => click_afresh(tab, name))

    // A second press turns the sound on again, or resumes the flight.
    if tab.count(css("button:focus")) == 1 {
      check_step(tab, tab.name_of(css(":focus")), () => tab.press("enter"))
    }
  })
}

const named_keys: List<Text> = [
  "escape", "backspace", "delete", "left", "right", "up", "down", "home", "end",
  "pageup", "pagedown", "ctrl+z",
]

test "no key takes a trip back, though one starts a new one" {
  set_time_limit(5m)
  (tab, situation) = (open_blank_tab(), each(Situation.all))
  enter(tab, situation)
  plain_keys = "abcdefghijklmnopqrstuvwxyz0123456789`-=[]\\;',./".bytes.map(key => "{Char(key)}")
  try_each(
    tab,
    situation,
    plain_keys + named_keys + commands.map(command => Text(command.keys)),
    keys => {
      check_step(
        tab,
        keys,
        () => for key in keys.split(' ') { tab.press(key.replace("mod", "ctrl")) },
      )
    },
  )
}

test "nothing that the pointer does on the chart takes a trip back" {
  tab = open_blank_tab()
  enter(tab, each(Situation.flying, :paused, :correcting))

  check_step(tab, "hover", () => tab.hover(css("#chart")))
  check_step(tab, "press", () => tab.pointer_down())
  check_step(tab, "drag", () => tab.point_at(css("#chart"), 200.0, 200.0))
  check_step(tab, "lift", () => tab.pointer_up())
  check_step(tab, "leave", () => tab.hover(css("h1")))
  tab.finger_down(css("#chart"), 200.0, 200.0)
  check_step(tab, "interrupt", () => tab.cancel_touch())
}
