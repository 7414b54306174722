import json
import test_tabs { BrowserTab, css, open_tab }
import ./helpers {
  nudged_winner, open_plan, open_saved, recorded_winner, set_dials, shown_plan, unnudged,
}
import ./rules/plan { Launch, Plan }

with test_tabs

const both_marks = "Best: 5 of 5, No hints, Piano kept"

// What the list says of The Night Mail.
fn listed(tab: BrowserTab) -> Text {
  tab.click(css(".current"))
  words = tab.texts(css("#best-night_mail, #marks-night_mail .marks span"))
  tab.click("Close")
  words.join(", ")
}

// Ends a flight, and returns whether it was a new best.
fn land(tab: BrowserTab) -> Bool {
  tab.click("Skip to end")
  is_new_best = tab.is_visible("New best")
  tab.click("Aim again")
  is_new_best
}

// Flies a plan that has no correction.
fn fly(tab: BrowserTab, plan: Plan) -> Bool {
  tab.click("Start over")
  set_dials(tab, plan.launch)
  tab.click("Launch")
  land(tab)
}

fn open_after_winning() -> BrowserTab {
  tab = open_plan(nudged_winner)
  tab.click("Launch")
  expect land(tab)
  tab
}

test "a flight that's mended on the way is kept as it was flown" {
  tab = open_plan(unnudged)
  for button in ["Launch", "Correct the course"] { tab.click(button) }
  tab.type("Correction date", "110")
  tab.type("Nudge speed", "17")
  expect land(tab)
  tab.click("Undo")
  expect shown_plan(tab) == unnudged
  tab.click("Redo")
  expect shown_plan(tab) == nudged_winner
  expect listed(tab) == "Best: 5 of 5, No hints"
}

test "a better flight replaces the best, and a worse or an equal one doesn't" {
  tab = open_after_winning()
  expect not fly(tab, unnudged)
  expect fly(tab, recorded_winner) and listed(tab) == both_marks
  tab.click("Speed: one step up")
  expect tab.is_visible("5 of 5 on course")
  tab.click("Launch")
  expect not land(tab)
}

test "a win with hints doesn't replace one without, even after a reload" {
  tab = open_after_winning()
  for hint in 1..=3 { tab.click("Hint {hint} of 3") }
  tab.reload()
  expect not fly(tab, recorded_winner) and listed(tab) == "Best: 5 of 5, No hints"
}

test "a hint in another tab counts if it came before the launch, even one that wasn't heard of" {
  tab = open_tab("/")
  is_before = each(true, false)
  if not is_before {
    for button in ["Launch", "Pause"] { tab.click(button) }
  }

  tab.store(:local, "progress", `{"hints":{"night_mail":1}}`, is_heard: not is_before)
  tab.click(if is_before { "Launch" } else { "Resume" })
  expect land(tab)
  expect listed(tab) == "Best: 1 of 5, {if is_before { "" } else { "No hints, " }}Piano kept"
}

test "a towed flight is kept, and an abandoned one isn't" {
  tab = open_plan(recorded_winner)
  for button in ["Launch", "Back to dock"] { tab.click(button) }
  expect listed(tab) == "Not flown"
  expect fly(tab, Plan { launch: Launch { week: 104, heading: 1800, speed: 900 } })
  expect listed(tab) == "Best: 0 of 5, No hints, Piano kept"
}

test "a best from before the album stays until it's equaled, and outlasts a damaged flight" {
  set_time_limit(120s)
  tab = open_saved(
    json.fill(
      `{"sailing":"night_mail","plans":{"night_mail":?},"best":{"night_mail":5},"is_muted":false}`,
      nudged_winner,
    )
  )

  expect listed(tab) == "Best: 5 of 5" and tab.is_visible("Hint 1 of 3")
  for button in ["Correction (planned)", "Keep the piano", "Launch"] { tab.click(button) }
  expect not land(tab) and listed(tab) == "Best: 5 of 5"
  for button in ["Undo", "Launch"] { tab.click(button) }
  expect land(tab) and listed(tab) == "Best: 5 of 5, No hints"
  expect tab.count(css(".toast")) == 0

  save = tab.stored(:local, "progress") else ""
  tab.store(:local, "progress", save.replace("had_hints", "had_mints"), is_heard: false)
  tab.reload()
  expect tab.has_text(css(".toast"), "Part of your saved progress couldn't be read.")
  expect listed(tab) == "Best: 5 of 5" and shown_plan(tab) == nudged_winner
}

test "a flight that ends later in another tab doesn't replace a better one" {
  (first, second) = (open_plan(unnudged), open_tab("/"))
  for button in ["Launch", "Pause"] { first.click(button) }
  expect fly(second, recorded_winner) and not land(first)
  for tab in [first, second] {
    tab.reload()
    expect listed(tab) == both_marks
  }
}

test "nor does it in a tab that hasn't heard of the better one, even if the save is damaged" {
  tab = open_tab("/")
  tab.click("Launch")
  flight = Flight { plan: recorded_winner, delivered: 5, had_hints: false, kept_piano: true }
  save = json.fill(`{"best":{"night_mail":?},"album":{"night_mail":?}}`, each(5, 9), flight)
  tab.store(:local, "progress", save, is_heard: false)
  expect not land(tab) and listed(tab) == both_marks
}
