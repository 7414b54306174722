import test_tabs { css }
import ./helpers {
  click_each, expect_in_sight, open_plan, point_at, readings, shown_plan, tally, whole_dial,
}
import ./rules/plan { Correction, Plan }
import ./rules/samples { night_mail, nudged_winner }
import ./rules/vector { Vector }

with test_tabs

const limit_note = "To launch later, move or remove the correction."

test "sliding the launch date to its end and back leaves the correction where it was" {
  tab = open_plan(nudged_winner)
  expect shown_plan(tab) == nudged_winner
  tab.press_in("Launch date", "end")
  tab.type("Launch date", "99")
  expect shown_plan(tab) == nudged_winner and tab.is_visible("5 of 5 on course")
}

test "the launch date stops at the week before the correction, and the page says why" {
  tab = open_plan(nudged_winner)
  expect not tab.is_visible(limit_note)
  tab.press_in("Launch date", "end")
  tab.press("right")
  tab.click("Launch date: one step up")
  expect tab.value("Launch date") == "109" and readings(tab)[0] == "8 Apr 2303"
  expect tab.is_visible(limit_note)
  tab.click("Correction (planned)")
  expect readings(tab)[0] == "15 Apr 2303" and tab.is_visible(limit_note)
  tab.click("Keep the piano")
  expect not tab.is_visible(limit_note)
}

test "a correction with no speed limits the launch too, unless it's after the last launch date" {
  (week, latest, is_limit) = each((143, "15 Dec 2303", true), (144, "22 Dec 2303", false))
  tab = open_plan(nudged_winner)
  tab.click("Correction (planned)")
  tab.type("Correction date", "{week}")
  tab.type("Nudge speed", "0")
  tab.click("The fling")
  tab.press_in("Launch date", "end")
  expect readings(tab)[0] == latest and tab.is_visible(limit_note) == is_limit
}

test "a drag that would launch later stops at the week before the correction" {
  correction = Correction { week: 101, heading: 0, speed: 0 }
  place = night_mail.route_of(Plan { launch: night_mail.recorded }).ships[719].position
  tab = open_plan(Plan {
    launch: night_mail.recorded,
    correction: Correction { ..correction, week: 1199 },
  })

  tab.click("Correction (planned)")
  point_at(tab, place)
  tab.pointer_down()
  tab.press_in("Correction date", "home")
  tab.press("right")
  point_at(tab, place + Vector { x: 2.0, y: 2.0 })
  tab.pointer_up()
  expect tab.is_visible(limit_note)
  plan = shown_plan(tab)
  expect plan.launch.week == 100 and plan.correction == correction
}

test "a hint or Start over sets its date, though the correction that it removes came earlier" {
  (button, week) = each(("Hint 1 of 3", 99), ("Start over", 96))
  launch = Launch { week: 0, heading: 0, speed: 400 }
  tab = open_plan(Plan { launch, correction: Correction { week: 1, heading: 0, speed: 5 } })
  tab.click(button)
  expect tab.value("Launch date") == "{week}"
  expect shown_plan(tab) == Plan { launch: Launch { ..launch, week } }
}

test "on a phone, the chart and the count stay in sight of every dial, and Launch covers none" {
  set_time_limit(120s)
  tab = open_plan(nudged_winner)
  tab.resize(390, 800)
  nudge_dials = ["Correction date", "Nudge direction", "Nudge speed"]
  (buttons, dials) = each(
    (["The fling"][..], ["Launch date", "Direction", "Speed"]),
    (["Correction (planned)"][..], nudge_dials),
    (["Launch", "Pause"][..], nudge_dials),
  )

  click_each(tab, buttons)
  expect tab.texts(css(".count")) == ["5 of 5 on course"]
  for dial in dials { expect_in_sight(tab, whole_dial(dial)) }
  for dial in dials {
    tab.scroll_by(css("#chart"), 0.0, 2000.0)
    expect tab.bounding_box(css("h1")).y < 0.0
    tab.press_in(dial, "end")
    expect_in_sight(tab, whole_dial(dial))
  }

  expect tab.texts(css(".count")) == [tally(tab)]
  expect tab.texts(css(".count")) != ["5 of 5 on course"]
}
