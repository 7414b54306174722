import test_tabs { BrowserTab, css, open_tab, wait }
import ./helpers { fly_to_end, open_and_aim, outlooks, pick, point_at, readings, set_dials }
import ./rules/plan { Launch, Plan }
import ./rules/samples { at_the_sun, night_mail }
import ./rules/vector { Vector }

with test_tabs

fn plan_shove(tab: BrowserTab, week: Int) {
  tab.click("Correction")
  tab.click("Plan a correction")
  tab.type("Correction date", "{week}")
  tab.type("Nudge speed", "150")
}

test "a planned correction changes the stops after it, and keeping the piano undoes it" {
  tab = open_and_aim(night_mail.recorded)
  plan_shove(tab, 480)
  expect readings(tab) == ["1 Jan 2311", "straight ahead", "1.50 km/s"]
  expect outlooks(tab)[..2] == ["on course", "on course"] and outlooks(tab)[3].ends_with("AU off")
  tab.click("Keep the piano")
  expect tab.is_visible("5 of 5 on course") and tab.is_visible("Plan a correction")
}

test "a correction can be changed in flight until it's made, and there's no second" {
  tab = open_and_aim(night_mail.recorded)
  plan_shove(tab, 192)
  tab.click("Launch")
  expect tab.is_visible("The piano goes overboard on 1 Jan 2305.")
  tab.click("Pause")
  tab.click("Correction date: one step up")
  tab.click("Resume")
  wait(3s)
  tab.click("Pause")
  expect tab.is_visible("The piano went overboard on 8 Jan 2305. There isn't another.")
  expect readings(tab).is_empty() and tab.count(css(".correction button")) == 0
}

test "correcting in flight pauses the ship, and can't reach into the past" {
  tab = open_and_aim(night_mail.recorded)
  tab.click("Launch")
  wait(3s)
  tab.click("Correct the course")
  expect tab.is_visible("Resume")
  earliest = readings(tab)[0]
  tab.click("Correction date: one step down")
  tab.type("Nudge speed", "150")
  expect readings(tab)[0] == earliest and outlooks(tab)[0] == "delivered"
  expect not tab.is_visible("5 of 5 on course")
}

test "a nudge of nothing doesn't use up the correction" {
  tab = open_and_aim(night_mail.recorded)
  tab.click("Launch")
  tab.click("Correct the course")
  tab.click("Resume")
  wait(1s)
  tab.click("Correct the course")
  tab.click("Skip to end")
  expect tab.has_text(css(".timeline"), "flung") and not tab.has_text(css(".timeline"), "piano")
}

test "dragging the route after the piano turns the correction's dials, and not the launch's" {
  tab = open_and_aim(night_mail.recorded)
  plan_shove(tab, 300)
  tab.type("Nudge speed", "0")
  place = night_mail.route_of(Plan { launch: night_mail.recorded }).ships[340].position
  point_at(tab, place)
  tab.pointer_down()
  point_at(tab, place + Vector { x: 0.1 })
  tab.pointer_up()
  expect readings(tab)[2] != "0.00 km/s"
  tab.click("The fling")
  expect readings(tab) == ["22 Jan 2303", "29.7° left", "5.19 km/s"]
}

test "a correction is first offered for half a year after the last good stop, and is logged" {
  tab = open_tab("/")
  tab.click("Correction")
  tab.click("Plan a correction")
  expect readings(tab) == ["15 Sep 2305", "straight ahead", "0.00 km/s"]
  tab.click("Nudge speed: one step up")
  fly_to_end(tab)
  expect tab.texts(css(".timeline li")).has("Sep 2305 The piano goes overboard.")
  expect tab.has_text(css("figcaption"), "4.00 km/s, and a nudge of 0.01 km/s on 15 Sep 2305")
}

test "neither the keys nor the sheets give the piano back, until the ship is back in the dock" {
  tab = open_and_aim(night_mail.recorded)
  plan_shove(tab, 192)
  tab.click("Launch")
  wait(3s)
  tab.press("l")
  tab.press("escape")
  tab.click("How to play")
  tab.click("Got it")
  pick(tab, "The Night Mail")
  expect tab.is_visible("The piano went overboard on 1 Jan 2305. There isn't another.")
  expect outlooks(tab)[0] == "delivered"
  tab.press("d")
  tab.click("Correction (planned)")
  expect outlooks(tab)[0] == "on course" and tab.is_visible("Keep the piano")
}

// The ship is towed in week 144.
fn launch_at_sun(correction_week: Int) -> BrowserTab {
  tab = open_tab("/")
  set_dials(tab, at_the_sun)
  plan_shove(tab, correction_week)
  tab.click("Launch")
  tab
}

test "a piano that's due years after the tow isn't said to go overboard" {
  expect launch_at_sun(600).texts(css(".correction"))
    == ["The ship will be towed before the piano is thrown."]
}

test "the piano is promised in flight just when the timeline goes on to tell of it" {
  set_time_limit(120s)
  week = each(105, 143, 144, 145, 1199)
  tab = launch_at_sun(week)
  is_promised = tab.has_text(css(".correction"), "goes overboard")
  tab.click("Skip to end")
  expect is_promised == tab.has_text(css(".timeline"), "goes overboard")
}
