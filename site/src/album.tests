import json
import test_tabs { BrowserTab, css, open_tab, wait }
import ./helpers {
  bests, both_marks, click_afresh, click_each, fly_to_end, kept_figures, nudged_figures,
  open_flight, open_plan, open_saved, pick, recorded_figures, set_dials, sets_new_best, shown_plan,
  stored,
}
import ./rules/plan { Launch, Plan }
import ./rules/samples { at_the_sun, nudged_winner, opening_aim, recorded_winner, unnudged }

with test_tabs

// The cards, the figures and the timeline.
fn keepsakes(tab: BrowserTab) -> List<Text> { tab.texts(css(".postcards li, .timeline li")) }

// Sets a plan that has no correction.
fn start_over_at(tab: BrowserTab, launch: Launch) {
  tab.click("Start over")
  set_dials(tab, launch)
}

fn open_after_winning() -> BrowserTab {
  tab = open_plan(nudged_winner)
  expect sets_new_best(tab)
  tab
}

test "a flight that's mended on the way is kept as it was flown" {
  tab = open_plan(unnudged)
  click_each(tab, ["Launch", "Correct the course"])
  tab.type("Correction date", "110")
  tab.type("Nudge speed", "17")
  tab.click("Skip to end")
  expect tab.is_visible("New best")
  tab.click("Aim again")
  tab.click("Undo")
  expect shown_plan(tab) == unnudged
  tab.click("Redo")
  expect shown_plan(tab) == nudged_winner
  expect bests(tab)[0] == "Best: 5 of 5, No hints" and kept_figures(tab) == nudged_figures
}

test "a better flight replaces the best, and a worse or an equal one doesn't" {
  tab = open_after_winning()
  start_over_at(tab, unnudged.launch)
  expect not sets_new_best(tab)
  start_over_at(tab, recorded_winner.launch)
  expect sets_new_best(tab) and bests(tab)[0] == both_marks
  tab.click("Speed: one step up")
  expect tab.is_visible("5 of 5 on course")
  expect not sets_new_best(tab) and kept_figures(tab) == recorded_figures
}

test "a win with hints doesn't replace one without, even after a reload" {
  tab = open_after_winning()
  for hint in 1..=3 { click_afresh(tab, "Hint {hint} of 3") }
  tab.reload()
  start_over_at(tab, recorded_winner.launch)
  expect not sets_new_best(tab) and bests(tab)[0] == "Best: 5 of 5, No hints"
  expect kept_figures(tab) == nudged_figures
}

test "a hint in another tab counts if it came before the launch, even one that wasn't heard of" {
  tab = open_tab("/")
  is_before = each(true, false)
  if not is_before { click_each(tab, ["Launch", "Pause"]) }

  tab.store(:local, "progress", `{"hints":{"night_mail":1}}`, is_heard: not is_before)
  tab.click(if is_before { "Launch" } else { "Resume" })
  tab.click("Skip to end")
  expect tab.is_visible("New best")
  tab.click("Aim again")
  expect bests(tab)[0] == "Best: 1 of 5, {if is_before { "" } else { "No hints, " }}Piano kept"
}

test "a towed flight is kept, and an abandoned one isn't" {
  tab = open_plan(recorded_winner)
  click_each(tab, ["Launch", "Back to dock"])
  expect bests(tab)[0] == "Not flown"
  start_over_at(tab, at_the_sun)
  expect sets_new_best(tab)
  expect bests(tab)[0] == "Best: 0 of 5, No hints, Piano kept"
}

test "a best from before the album stays until it's equaled, and outlasts a damaged flight" {
  set_time_limit(120s)
  tab = open_saved(
    json.fill(
      `{"sailing":"night_mail","plans":{"night_mail":?},"best":{"night_mail":5},"is_muted":false}`,
      nudged_winner,
    )
  )

  expect bests(tab)[0] == "Best: 5 of 5" and tab.is_visible("Hint 1 of 3")
  expect kept_figures(tab) is none
  click_each(tab, ["Correction (planned)", "Keep the piano"])
  expect not sets_new_best(tab) and bests(tab)[0] == "Best: 5 of 5" and kept_figures(tab) is none
  tab.click("Undo")
  expect sets_new_best(tab) and bests(tab)[0] == "Best: 5 of 5, No hints"
  expect kept_figures(tab) == nudged_figures and tab.count(css(".toast")) == 0

  for key, text in stored(tab) {
    tab.store(:local, key, text.replace("had_hints", "had_mints"), is_heard: false)
  }

  tab.reload()
  expect tab.has_text(css(".toast"), "Part of your saved progress couldn't be read.")
  expect bests(tab)[0] == "Best: 5 of 5" and kept_figures(tab) is none
  expect shown_plan(tab) == nudged_winner
}

test "a flight that ends later in another tab doesn't replace a better one" {
  (first, second) = (open_plan(unnudged), open_tab("/"))
  click_each(first, ["Launch", "Pause"])
  start_over_at(second, recorded_winner.launch)
  expect sets_new_best(second)
  first.click("Skip to end")
  expect not first.is_visible("New best")
  first.click("Aim again")
  for tab in [first, second] {
    tab.reload()
    expect bests(tab)[0] == both_marks and kept_figures(tab) == recorded_figures
  }
}

test "nor does it in a tab that hasn't heard of the better one, even if the save is damaged" {
  tab = open_tab("/")
  tab.click("Launch")
  flight = Flight { plan: recorded_winner, delivered: 5, had_hints: false, kept_piano: true }
  save = json.fill(`{"best":{"night_mail":?},"album":{"night_mail":?}}`, each(5, 9), flight)
  tab.store(:local, "progress", save, is_heard: false)
  tab.click("Skip to end")
  expect not tab.is_visible("New best")
  tab.click("Aim again")
  expect bests(tab)[0] == both_marks
}

test "a kept flight reads as it did, looking changes nothing, and its plan can be used" {
  set_time_limit(120s)
  tab = open_plan(nudged_winner)
  fly_to_end(tab)
  ending = keepsakes(tab)
  click_each(tab, ["Aim again", "Start over"])
  tab.reload()
  tab.set_frame_rate(10)
  pick(tab, "Forty Winks")
  tab.click("Launch")
  wait(1s)
  tab.click("Pause")
  (paused, save) = (tab.screen(), stored(tab))

  click_each(tab, [css(".current"), open_flight])
  expect tab.is_visible("The Night Mail: 5 of 5 delivered") and keepsakes(tab) == ending
  expect tab.texts(css(".postmark"))
    == ["Nov 2304", "Oct 2308", "Mar 2314", "Jul 2318", "Dec 2323"].map(it => "Delivered {it}")
  for key in ["escape", "escape"] { tab.press(key) }
  wait(1s)
  expect tab.screen() == paused and stored(tab) == save

  click_each(tab, [css(".current"), open_flight, "Use this plan"])
  expect tab.has_text(css(".current"), "The Night Mail") and shown_plan(tab) == nudged_winner
  tab.click("Undo")
  expect shown_plan(tab) == opening_aim and tab.is_disabled("Undo")
}

test "misses and a tow read in the album as they did at the ending" {
  tab = open_plan(each(opening_aim, Plan { launch: at_the_sun }))

  fly_to_end(tab)
  ending = keepsakes(tab)
  click_each(tab, ["Next voyage", css(".current"), open_flight])
  expect keepsakes(tab) == ending and tab.count(css(".miss")) > 0
}

test "using a plan in mid-flight is a step apart from the flight's" {
  tab = open_after_winning()
  click_each(tab, ["Start over", "Launch", "Correct the course"])
  click_each(tab, [css(".current"), open_flight, "Use this plan"])
  expect shown_plan(tab) == nudged_winner and not tab.is_visible("Put my plan back")
  tab.click("Undo")
  flown = shown_plan(tab)
  expect flown.launch == opening_aim.launch and flown.correction is not none
  tab.click("Undo")
  expect shown_plan(tab) == opening_aim
}

test "a plan that's used is saved, even if the voyage that was left had the same one" {
  tab = open_tab("/")
  start_over_at(tab, recorded_winner.launch)
  expect sets_new_best(tab)
  tab.click("Start over")
  pick(tab, "Forty Winks")
  set_dials(tab, recorded_winner.launch)
  click_each(tab, [css(".current"), open_flight, "Use this plan"])
  tab.reload()
  expect tab.has_text(css(".current"), "The Night Mail") and shown_plan(tab) == recorded_winner
}

test "the keys can't undo behind a dialog, even once its focused button has gone" {
  tab = open_after_winning()
  click_each(tab, ["Start over", css(".current")])
  tab.focus(open_flight)
  for key in tab.stored_keys(:local) { tab.store(:local, key, none) }
  expect not tab.is_visible(open_flight)
  tab.press("ctrl+z")
  tab.click("Close")
  expect shown_plan(tab) == opening_aim
}

test "on a phone, a kept flight fits the screen" {
  tab = open_after_winning()
  tab.resize(360, 740)
  click_each(tab, [css(".current"), open_flight])
  expect not tab.overflows_horizontally(css(".kept")) and tab.bounding_box(css(".kept")).x >= 0.0
}
