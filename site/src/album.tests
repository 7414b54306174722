import json
import test_tabs { BrowserTab, css, open_tab, wait }
import ./helpers {
  bests, click_afresh, kept_figures, nudged_figures, open_flight, open_plan, open_saved, pick,
  set_dials, shown_plan, stored,
}
import ./rules/plan { Launch, Plan }
import ./rules/samples { at_the_sun, nudged_winner, opening_aim, recorded_winner, unnudged }

with test_tabs

const both_marks = "Best: 5 of 5, No hints, Piano kept"

// The cards, the figures and the timeline.
fn keepsakes(tab: BrowserTab) -> List<Text> { tab.texts(css(".postcards li, .timeline li")) }

const recorded_figures = "22 Jan 2303 · 29.7° left · 5.19 km/s"

// Ends a flight, and returns whether it was a new best.
fn land(tab: BrowserTab) -> Bool {
  tab.click("Skip to end")
  is_new_best = tab.is_visible("New best")
  tab.click("Aim again")
  is_new_best
}

// Flies a plan that has no correction.
fn fly(tab: BrowserTab, plan: Plan) -> Bool {
  tab.click("Start over")
  set_dials(tab, plan.launch)
  tab.click("Launch")
  land(tab)
}

fn open_after_winning() -> BrowserTab {
  tab = open_plan(nudged_winner)
  tab.click("Launch")
  expect land(tab)
  tab
}

test "a flight that's mended on the way is kept as it was flown" {
  tab = open_plan(unnudged)
  for button in ["Launch", "Correct the course"] { tab.click(button) }
  tab.type("Correction date", "110")
  tab.type("Nudge speed", "17")
  expect land(tab)
  tab.click("Undo")
  expect shown_plan(tab) == unnudged
  tab.click("Redo")
  expect shown_plan(tab) == nudged_winner
  expect bests(tab)[0] == "Best: 5 of 5, No hints" and kept_figures(tab) == nudged_figures
}

test "a better flight replaces the best, and a worse or an equal one doesn't" {
  tab = open_after_winning()
  expect not fly(tab, unnudged)
  expect fly(tab, recorded_winner) and bests(tab)[0] == both_marks
  tab.click("Speed: one step up")
  expect tab.is_visible("5 of 5 on course")
  tab.click("Launch")
  expect not land(tab) and kept_figures(tab) == recorded_figures
}

test "a win with hints doesn't replace one without, even after a reload" {
  tab = open_after_winning()
  for hint in 1..=3 { click_afresh(tab, "Hint {hint} of 3") }
  tab.reload()
  expect not fly(tab, recorded_winner) and bests(tab)[0] == "Best: 5 of 5, No hints"
  expect kept_figures(tab) == nudged_figures
}

test "a hint in another tab counts if it came before the launch, even one that wasn't heard of" {
  tab = open_tab("/")
  is_before = each(true, false)
  if not is_before {
    for button in ["Launch", "Pause"] { tab.click(button) }
  }

  tab.store(:local, "progress", `{"hints":{"night_mail":1}}`, is_heard: not is_before)
  tab.click(if is_before { "Launch" } else { "Resume" })
  expect land(tab)
  expect bests(tab)[0] == "Best: 1 of 5, {if is_before { "" } else { "No hints, " }}Piano kept"
}

test "a towed flight is kept, and an abandoned one isn't" {
  tab = open_plan(recorded_winner)
  for button in ["Launch", "Back to dock"] { tab.click(button) }
  expect bests(tab)[0] == "Not flown"
  expect fly(tab, Plan { launch: at_the_sun })
  expect bests(tab)[0] == "Best: 0 of 5, No hints, Piano kept"
}

test "a best from before the album stays until it's equaled, and outlasts a damaged flight" {
  set_time_limit(120s)
  tab = open_saved(
    json.fill(
      `{"sailing":"night_mail","plans":{"night_mail":?},"best":{"night_mail":5},"is_muted":false}`,
      nudged_winner,
    )
  )

  expect bests(tab)[0] == "Best: 5 of 5" and tab.is_visible("Hint 1 of 3")
  expect kept_figures(tab) is none
  for button in ["Correction (planned)", "Keep the piano", "Launch"] { tab.click(button) }
  expect not land(tab) and bests(tab)[0] == "Best: 5 of 5" and kept_figures(tab) is none
  for button in ["Undo", "Launch"] { tab.click(button) }
  expect land(tab) and bests(tab)[0] == "Best: 5 of 5, No hints"
  expect kept_figures(tab) == nudged_figures and tab.count(css(".toast")) == 0

  for key, text in stored(tab) {
    tab.store(:local, key, text.replace("had_hints", "had_mints"), is_heard: false)
  }

  tab.reload()
  expect tab.has_text(css(".toast"), "Part of your saved progress couldn't be read.")
  expect bests(tab)[0] == "Best: 5 of 5" and kept_figures(tab) is none
  expect shown_plan(tab) == nudged_winner
}

test "a flight that ends later in another tab doesn't replace a better one" {
  (first, second) = (open_plan(unnudged), open_tab("/"))
  for button in ["Launch", "Pause"] { first.click(button) }
  expect fly(second, recorded_winner) and not land(first)
  for tab in [first, second] {
    tab.reload()
    expect bests(tab)[0] == both_marks and kept_figures(tab) == recorded_figures
  }
}

test "nor does it in a tab that hasn't heard of the better one, even if the save is damaged" {
  tab = open_tab("/")
  tab.click("Launch")
  flight = Flight { plan: recorded_winner, delivered: 5, had_hints: false, kept_piano: true }
  save = json.fill(`{"best":{"night_mail":?},"album":{"night_mail":?}}`, each(5, 9), flight)
  tab.store(:local, "progress", save, is_heard: false)
  expect not land(tab) and bests(tab)[0] == both_marks
}

test "a kept flight reads as it did, looking changes nothing, and its plan can be used" {
  set_time_limit(120s)
  tab = open_plan(nudged_winner)
  for button in ["Launch", "Skip to end"] { tab.click(button) }
  ending = keepsakes(tab)
  for button in ["Aim again", "Start over"] { tab.click(button) }
  tab.reload()
  tab.set_frame_rate(10)
  pick(tab, "Forty Winks")
  tab.click("Launch")
  wait(1s)
  tab.click("Pause")
  (paused, save) = (tab.screen(), stored(tab))

  for button in [css(".current"), open_flight] { tab.click(button) }
  expect tab.is_visible("The Night Mail: 5 of 5 delivered") and keepsakes(tab) == ending
  expect tab.texts(css(".postmark"))
    == ["Nov 2304", "Oct 2308", "Mar 2314", "Jul 2318", "Dec 2323"].map(it => "Delivered {it}")
  for key in ["escape", "escape"] { tab.press(key) }
  wait(1s)
  expect tab.screen() == paused and stored(tab) == save

  for button in [css(".current"), open_flight, "Use this plan"] { tab.click(button) }
  expect tab.has_text(css(".current"), "The Night Mail") and shown_plan(tab) == nudged_winner
  tab.click("Undo")
  expect shown_plan(tab) == opening_aim and tab.is_disabled("Undo")
}

test "misses and a tow read in the album as they did at the ending" {
  tab = open_plan(each(opening_aim, Plan { launch: at_the_sun }))

  for button in ["Launch", "Skip to end"] { tab.click(button) }
  ending = keepsakes(tab)
  for button in ["Next voyage", css(".current"), open_flight] { tab.click(button) }
  expect keepsakes(tab) == ending and tab.count(css(".miss")) > 0
}

test "using a plan in mid-flight is a step apart from the flight's" {
  tab = open_after_winning()
  for button in ["Start over", "Launch", "Correct the course"] { tab.click(button) }
  for button in [css(".current"), open_flight, "Use this plan"] { tab.click(button) }
  expect shown_plan(tab) == nudged_winner and not tab.is_visible("Put my plan back")
  tab.click("Undo")
  flown = shown_plan(tab)
  expect flown.launch == opening_aim.launch and flown.correction is not none
  tab.click("Undo")
  expect shown_plan(tab) == opening_aim
}

test "a plan that's used is saved, even if the voyage that was left had the same one" {
  tab = open_tab("/")
  expect fly(tab, recorded_winner)
  tab.click("Start over")
  pick(tab, "Forty Winks")
  set_dials(tab, recorded_winner.launch)
  for button in [css(".current"), open_flight, "Use this plan"] { tab.click(button) }
  tab.reload()
  expect tab.has_text(css(".current"), "The Night Mail") and shown_plan(tab) == recorded_winner
}

test "the keys can't undo behind a dialog, even once its focused button has gone" {
  tab = open_after_winning()
  for button in ["Start over", css(".current")] { tab.click(button) }
  tab.focus(open_flight)
  for key in tab.stored_keys(:local) { tab.store(:local, key, none) }
  expect not tab.is_visible(open_flight)
  tab.press("ctrl+z")
  tab.click("Close")
  expect shown_plan(tab) == opening_aim
}

test "on a phone, a kept flight fits the screen" {
  tab = open_after_winning()
  tab.resize(360, 740)
  for button in [css(".current"), open_flight] { tab.click(button) }
  expect not tab.overflows_horizontally(css(".kept")) and tab.bounding_box(css(".kept")).x >= 0.0
}
