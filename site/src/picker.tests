import test_tabs { css, open_tab, wait }
import ./helpers { bests, fly_to_end, open_saved, pick, readings, set_dials }
import ./rules/plan { Launch }

with test_tabs

test "each voyage keeps its own plan, through a change of voyage and a reload" {
  tab = open_tab("/")
  set_dials(tab, Launch { week: 54, heading: -125, speed: 507 })
  pick(tab, "Fever Dream")
  expect readings(tab) == ["1 Jan 2303", "straight ahead", "4.00 km/s"]
  tab.type("Speed", "612")
  wait(1s)
  tab.reload()
  expect tab.has_text(css(".current"), "Fever Dream") and readings(tab)[2] == "6.12 km/s"
  pick(tab, "The Night Mail")
  expect readings(tab) == ["15 Feb 2302", "12.5° left", "5.07 km/s"]
}

test "the best is the best finished trip, and a worse one doesn't replace it" {
  tab = open_tab("/")
  tab.click("Launch")
  tab.click("Back to dock")
  expect bests(tab)[..3] == ["Not flown", "Not flown", "Not flown"]
  fly_to_end(tab)
  tab.click("Aim again")
  expect bests(tab)[0] == "Best: 1 of 5, No hints, Piano kept"
  tab.type("Speed", "100")
  fly_to_end(tab)
  expect tab.is_visible("The Night Mail: 0 of 5 delivered")
  tab.click("Next voyage")
  expect tab.has_text(css(".current"), "Forty Winks")
  expect bests(tab)[..3] == ["Best: 1 of 5, No hints, Piano kept", "Not flown", "Not flown"]
}

test "two tabs don't lose each other's results" {
  (first, second) = (open_tab("/"), open_tab("/"))
  pick(second, "Forty Winks")
  first.click("Launch")
  second.click("Launch")
  first.click("Skip to end")
  second.click("Skip to end")
  first.reload()
  expect bests(first)[..3]
    == ["Best: 1 of 5, No hints, Piano kept", "Best: 0 of 5, No hints, Piano kept", "Not flown"]
}

test "a tab that has only shown a voyage doesn't replace the plan that another tab made for it" {
  (idle, busy) = (open_tab("/"), open_tab("/"))
  busy.type("Speed", "612")
  wait(1s)
  busy.close()
  pick(idle, "Forty Winks")
  pick(idle, "The Night Mail")
  expect readings(idle)[2] == "6.12 km/s"
}

test "a plan is kept even if the page is reloaded straight after the change" {
  tab = open_tab("/")
  tab.type("Speed", "612")
  tab.reload()
  expect readings(tab)[2] == "6.12 km/s"
}

test "opening the list pauses a flight, which goes on if the same voyage is picked" {
  tab = open_tab("/")
  tab.click("Launch")
  pick(tab, "The Night Mail")
  expect tab.is_visible("Resume")
  pick(tab, "Rude Awakening")
  fly_to_end(tab)
  expect tab.is_visible("Aim again") and tab.count(css("header button")) == 1
}

test "saved text that makes no sense gives a fresh start" {
  tab = open_saved(
    each(
      "nonsense",
      `{"sailing":"atlantis"}`,
      `{"plans":{"night_mail":{"launch":{"week":999,"heading":0,"speed":400}}}}`,
    )
  )
  expect readings(tab) == ["1 Jan 2303", "straight ahead", "4.00 km/s"]
}

// Each voyage's name, its recorded launch, and how many are delivered after the correction below.
const saved_flights: List<(Text, Int, Int, Int, Int)> = [
  ("night_mail", 99, -297, 519, 4),
  ("forty_winks", 113, -84, 450, 4),
  ("milk_run", 61, -101, 433, 4),
  ("long_lie_in", 85, 52, 421, 4),
  ("counting_sheep", 77, -1, 497, 5),
  ("small_hours", 74, 116, 394, 5),
  ("red_eye", 50, 329, 553, 5),
  ("snooze_button", 105, -188, 486, 3),
  ("sleepwalker", 92, -218, 472, 5),
  ("toss_and_turn", 96, -225, 572, 5),
  ("fever_dream", 109, -132, 494, 3),
  ("rude_awakening", 58, -203, 567, 4),
]

// This is the text that players' browsers hold. It's flown by the page's JavaScript, where the
// tests of the timetable run as native code.
test "a plan and a best result that were saved earlier still mean the same, on every voyage" {
  set_time_limit(120s)
  (name, week, heading, speed, delivered) = each(saved_flights)
  saved =
    `{"sailing":"NAME","plans":{"NAME":{"launch":{LAUNCH},"correction":{NUDGE}}},"best":{"NAME":2}}`
      .replace("NAME", name)
      .replace("LAUNCH", "\"week\":{week},\"heading\":{heading},\"speed\":{speed}")
      .replace("NUDGE", `"week":500,"heading":600,"speed":20`)
  tab = open_saved(saved)
  expect tab.is_visible("{delivered} of 5 on course")
  tab.click(css(".current"))
  expect tab.texts(css("#best-{name}")) == ["Best: 2 of 5"]
  tab.click("Close")
  tab.click("Correction (planned)")
  tab.click("Keep the piano")
  expect tab.is_visible("5 of 5 on course")
}
