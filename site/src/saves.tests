import json
import random
import test_tabs { BrowserTab, css, open_tab, wait }
import ./helpers { bests, fly_to_end, open_saved, pick, shown_plan }
import ./rules/plan { Correction, Launch }
import ./rules/samples { nudged_winner }
import ./rules/timetable { opening_launch }
import ./saves/salvage { draw_damaged_save, whole_save, winks_plan }

with test_tabs

type TabMove = turn | nudge | start_over | change_voyage | fly | idle | reload

// With only two voyages and two tabs, moves often meet on the same plan.
const sailings: List<Sailing> = [:night_mail, :forty_winks]
const openings = sailings.map(sailing => Plan { launch: opening_launch(sailing.voyage()) })

// What a tab has on show. `voyage` is a position in `sailings`.
data Shown { voyage: Int, plan: Plan }

fn saved_plans(tab: BrowserTab) -> List<Plan> {
  text = tab.stored(:local, "progress") else return openings
  plans = json.decode<Progress>(text).plans
  List.filled_by(sailings.size, voyage => plans.get(sailings[voyage].name) else openings[voyage])
}

fn change_plan(tab: BrowserTab, move: TabMove, edit shown: Shown) {
  match move {
    :turn => {
      tab.click("Speed: one step up")
      shown.plan.launch.speed += 1
    }
    :nudge => {
      tab.press_in("The fling", "right")
      if shown.plan.correction is none { tab.click("Plan a correction") }
      speed = (shown.plan.correction?.speed else 0) + 1
      tab.type("Correction date", "500")
      tab.type("Nudge speed", "{speed}")
      tab.click("The fling")
      shown.plan.correction = Correction { week: 500, heading: 0, speed }
    }
    else => {
      tab.click("Start over")
      shown.plan = openings[shown.voyage]
    }
  }
}

// Opening a page is slow, so this draws a few long sessions and not many short ones.
test "each voyage's saved plan is always the last that a player made for it, in any tab" {
  set_time_limit(120s)
  var rng = random.new(each(1..=3))
  tabs = [open_tab("/"), open_tab("/")]
  var shown = List.filled(2, Shown { voyage: 0, plan: openings[0] }), kept = openings
  for _ in 0..30 {
    (which, move) = (rng.below(2), TabMove.all[rng.below(TabMove.all.size)])
    tab = tabs[which]
    edit it = shown[which]
    match move {
      :turn | :nudge | :start_over => {
        before = it.plan
        change_plan(tab, move, edit it)
        if it.plan != before { kept[it.voyage] = it.plan }
      }
      :change_voyage => {
        it = Shown { voyage: 1 - it.voyage, plan: kept[1 - it.voyage] }
        pick(tab, sailings[it.voyage].title)
      }
      :fly => {
        fly_to_end(tab)
        tab.click("Aim again")
      }
      :idle => wait(1s)
      :reload => {
        tab.reload()
        voyage = if tab.has_text(css(".current"), sailings[0].title) { 0 } else { 1 }
        it = Shown { voyage, plan: kept[voyage] }
      }
    }

    expect tab.value("Speed") == "{it.plan.launch.speed}"
    expect saved_plans(tab) == kept
  }
}

const part_notice = "Part of your saved progress couldn't be read. The rest has been kept."
const fresh_notice = "Your saved progress couldn't be read, so this is a fresh start."

fn notices(tab: BrowserTab) -> List<Text> {
  tab.texts(css(".toast")).map(text => text.replace("×", "").trim())
}

test "a plan that can't be read is all that's dropped, through later saves too" {
  damaged = whole_save.replace("450", "901")
  tab = open_saved(damaged)
  expect shown_plan(tab) == nudged_winner and tab.is_visible("Turn sound on")
  expect notices(tab) == [part_notice] and tab.stored(:local, "progress") == damaged
  expect bests(tab)[..2] == ["Best: 5 of 5", "Best: 3 of 5"]
  pick(tab, "Forty Winks")
  expect shown_plan(tab) == openings[1]

  tab.click("Speed: one step up")
  tab.reload()
  expect tab.value("Speed") == "401" and saved_plans(tab)[0] == nudged_winner
  expect bests(tab)[..2] == ["Best: 5 of 5", "Best: 3 of 5"]
  pick(tab, "Forty Winks")
  expect tab.is_visible("Turn sound on") and notices(tab).is_empty()
  expect tab.stored(:local, "progress.unread") == damaged
}

test "a best of 9 is dropped, and that voyage keeps its plan" {
  tab = open_saved(whole_save.replace(`"forty_winks":3`, `"forty_winks":9`))
  expect shown_plan(tab) == nudged_winner
  expect bests(tab)[..2] == ["Best: 5 of 5", "Not flown"]
  pick(tab, "Forty Winks")
  expect shown_plan(tab) == winks_plan and notices(tab) == [part_notice]
}

test "whichever parts of a save are damaged, the next save has all of the others" {
  (text, sound) = draw_damaged_save(each(1..=4))
  tab = open_saved(text)
  tab.click(css("[aria-label^='Turn sound']"))
  expect json.decode<Progress>(tab.stored(:local, "progress") else "")
    == Progress { ..sound, is_muted: not sound.is_muted }
  expect tab.stored(:local, "progress.unread") == text and notices(tab) == [part_notice]
}

test "text that's cut short or isn't a save gives a notice and a fresh start, and is kept" {
  text = each(Text(whole_save.first_bytes(whole_save.size - 9)), "", "[5]", `{"theme":1}`)
  tab = open_saved(text)
  expect shown_plan(tab) == openings[0] and tab.is_visible("Turn sound off")
  wait(1m)
  expect notices(tab) == [fresh_notice]
  tab.click("Dismiss")
  wait(1s)
  expect notices(tab).is_empty()
  expect tab.stored(:local, "progress") == text and tab.stored_keys(:local) == ["progress"]
  expect bests(tab)[..2] == ["Not flown", "Not flown"]
  pick(tab, "Forty Winks")
  expect tab.stored(:local, "progress.unread") == text and notices(tab).is_empty()
}

test "the notice covers no button, in the dock or on the report" {
  tab = open_saved("nonsense")
  (width, height) = each((360, 740), (1280, 800))
  tab.resize(width, height)
  for button in ["Launch", "Skip to end", "Aim again"] {
    wait(500ms)
    notice = tab.bounding_box(css(".toast"))
    expect not tab.bounding_boxes(css("main button")).any(box => box.overlaps(notice))
    tab.click(button)
  }
}

test "there's no notice with a whole save, or with nothing saved" {
  tab = if each(true, false) { open_saved(whole_save) } else { open_tab("/") }
  expect notices(tab).is_empty()
}

test "the sound can be turned on when the silence is all that could be read" {
  tab = open_saved(`{"plans":7,"is_muted":true}`)
  tab.click("Turn sound on")
  tab.reload()
  expect tab.is_visible("Turn sound off") and notices(tab).is_empty()
}

test "two tabs that opened a damaged save keep each other's changes" {
  first = open_saved(whole_save.replace("450", "901"))
  second = open_tab("/")
  first.click("Speed: one step up")
  expect bests(second)[..2] == ["Best: 5 of 5", "Best: 3 of 5"]
  pick(second, "Forty Winks")
  second.click("Speed: one step up")
  expect saved_plans(first).map(plan => plan.launch.speed) == [501, 401]
}

test "damage that comes while the page is open costs no more, even if the tab doesn't hear of it" {
  tab = open_tab("/")
  tab.store(:local, "progress", whole_save.replace("450", "901"), is_heard: each(true, false))
  tab.click(css("[aria-label^='Turn sound']"))
  expect saved_plans(tab) == [nudged_winner, openings[1]] and notices(tab) == [part_notice]
}

test "damaged text stays where it is while there's no room to keep it aside" {
  damaged = whole_save.replace("450", "901")
  tab = open_saved(damaged)
  tab.set_storage_full(true)
  tab.click("Speed: one step up")
  expect tab.stored(:local, "progress") == damaged
  tab.set_storage_full(false)
  tab.click("Speed: one step up")
  expect saved_plans(tab)[0].launch.speed == 502
  expect tab.stored(:local, "progress.unread") == damaged
  expect bests(tab)[..2] == ["Best: 5 of 5", "Best: 3 of 5"]
  pick(tab, "Forty Winks")
}

test "while nothing can be saved, one change doesn't undo another on the page" {
  tab = open_saved(whole_save.replace("450", each("450", "901")))
  tab.set_storage_full(true)
  tab.click("Turn sound on")
  tab.click("Speed: one step up")
  expect tab.is_visible("Turn sound off")
  expect bests(tab)[..2] == ["Best: 5 of 5", "Best: 3 of 5"]
  pick(tab, "Forty Winks")
}
