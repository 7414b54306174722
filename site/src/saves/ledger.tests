import test_tabs { css, open_blank_tab, open_tab }
import ../helpers {
  bests, both_marks, click_each, fly_to_end, kept_figures, load, main_save_of, nudged_figures,
  open_plan, open_saved, pick, recorded_figures, sets_new_best, shown_plan, stored,
}
import ../rules/samples { nudged_winner, recorded_winner, unnudged }

with test_tabs

const won = "Best: 5 of 5, No hints"

// This is as the page wrote a save before there was a ledger.
const older_save = `{"sailing":"night_mail","plans":{"night_mail":{"launch":{"week":99,"heading":-297,"speed":500},"correction":{"week":110,"heading":0,"speed":17}},"forty_winks":{"launch":{"week":113,"heading":-84,"speed":450}}},"best":{"night_mail":5,"forty_winks":5,"milk_run":3},"is_muted":true,"hints":{"forty_winks":3,"milk_run":1},"album":{"night_mail":{"plan":{"launch":{"week":99,"heading":-297,"speed":500},"correction":{"week":110,"heading":0,"speed":17}},"delivered":5,"had_hints":false,"kept_piano":false},"forty_winks":{"plan":{"launch":{"week":113,"heading":-84,"speed":450}},"delivered":5,"had_hints":true,"kept_piano":true}}}`

test "a save from before the ledger has all that it held, through a turn of a dial and a reload" {
  set_time_limit(120s)
  tab = open_saved(older_save)
  expect shown_plan(tab) == nudged_winner
  for speed in ["500", "501"] {
    expect tab.value("Speed") == speed and tab.is_visible("Turn sound on")
    expect kept_figures(tab) == nudged_figures and tab.count(css(".toast")) == 0
    expect bests(tab)
      == [won, "Best: 5 of 5, Piano kept", "Best: 3 of 5"] + List.filled(9, Text("Not flown"))
    pick(tab, "Forty Winks")
    expect tab.value("Direction") == "-84" and tab.is_visible("Copy that flight")
    pick(tab, "The Night Mail")
    tab.click("Speed: one step up")
    tab.reload()
  }
}

test "another tab lists a new best at once" {
  (flyer, other) = (open_plan(nudged_winner), open_tab("/"))
  expect sets_new_best(flyer)
  expect bests(other)[0] == won
}

test "a worse flight is no new best, in a tab that hasn't heard of the better one" {
  (flyer, frozen) = (open_plan(nudged_winner), open_tab("/", browser: "frozen"))
  frozen.click("Launch")
  expect sets_new_best(flyer)
  for key, text in stored(flyer) { frozen.store(:local, key, text, is_heard: false) }
  frozen.click("Skip to end")
  expect not frozen.is_visible("New best") and stored(frozen) == stored(flyer)
}

test "a best that finds no room says so, stays on show, and is kept by the next save" {
  tab = open_plan(nudged_winner)
  tab.set_storage_full(true)
  expect sets_new_best(tab)
  expect tab.has_text(css(".toast"), "Your new best couldn't be saved on this device.")
  expect bests(tab)[0] == won
  tab.set_storage_full(false)
  tab.click("Turn sound off")
  tab.reload()
  expect bests(tab)[0] == won and kept_figures(tab) == nudged_figures
}

test "a damaged entry costs only what can't be read, and the next save keeps its text aside" {
  set_time_limit(120s)
  (part, damage, left) = each(
    ("had_hints", "had_mints", "Best: 5 of 5"),
    (`"night_mail":5`, `"night_mail":9`, won),
    (`"album"`, "", "Best: 2 of 5, No hints, Piano kept"),
  )

  tab = open_plan(unnudged)
  expect sets_new_best(tab)
  click_each(tab, ["Correction", "Plan a correction"])
  tab.type("Correction date", "110")
  tab.type("Nudge speed", "17")
  expect sets_new_best(tab)
  [(key, sound)] = stored(tab).map(entry_of).filter(it => it.1.contains(`"delivered":5`))
    else panic("the win is saved once")
  damaged = sound.replace(part, damage)
  tab.store(:local, key, damaged, is_heard: false)
  before = stored(tab)
  tab.reload()
  expect tab.has_text(css(".toast"), "Part of your saved progress couldn't be read.")
  expect bests(tab)[0] == left and stored(tab) == before

  tab.click("Turn sound off")
  tab.reload()
  expect bests(tab)[0] == left and tab.count(css(".toast")) == 0
  expect shown_plan(tab) == nudged_winner and tab.stored(:local, "unread/{key}") == damaged
}

// Players' browsers hold this text, for the recorded flight of The Night Mail.
const recorded_entry = `{"sailing":"","plans":{},"best":{"night_mail":5},"is_muted":false,"hints":{},"album":{"night_mail":{"plan":{"launch":{"week":99,"heading":-297,"speed":519}},"delivered":5,"had_hints":false,"kept_piano":true}}}`

test "a new best is one new key with just that text, and the main save is left alone" {
  tab = open_plan(recorded_winner)
  before = stored(tab)
  fly_to_end(tab)
  [key] = tab.stored_keys(:local).filter(it => it != "progress") else panic("there's one new key")
  expect key.starts_with("best/") and tab.stored(:local, key) == recorded_entry
  expect tab.stored(:local, "progress") == before.get("progress")
}

test "the earlier of two entries that tie is the best, and reading them changes nothing" {
  var texts = each(main_save_of(`{"best":{"night_mail":3}}`), Map())
  texts["best/1"] = recorded_entry
  texts["best/2"] = recorded_entry.replace("519", "520")
  tab = open_blank_tab()
  load(tab, texts)
  expect bests(tab)[0] == both_marks and kept_figures(tab) == recorded_figures
  expect tab.count(css(".toast")) == 0 and stored(tab) == texts
}
