import test_tabs { BrowserTab, becomes_true, css, open_tab, wait }
import ./helpers { fly_to_end, instruments, open_and_aim, outlooks, readings, set_dials, shows }
import ./rules/plan { Launch }
import ./rules/samples { night_mail }
import ./rules/vector { Vector }

with test_tabs

// The dock goes at 18.47 km/s, and 5.19 more at 29.7° to that makes 23.12. That's toward the sun,
// which adds another 0.05 in the first week.
test "the flight begins on the launch date, at the dock's speed and then the fling's" {
  tab = open_tab("/")
  set_dials(tab, night_mail.recorded)
  tab.click("Launch")
  expect instruments(tab) == ["Jan 2303", "18.5 km/s"] and readings(tab).is_empty()
  expect becomes_true(1s, () => instruments(tab) == ["Feb 2303", "23.2 km/s"])
}

test "the first passenger sleeps, wakes in their year, and then leaves" {
  tab = open_and_aim(night_mail.recorded)
  tab.click("Launch")
  expect outlooks(tab).all(outlook => outlook == "asleep")
  expect becomes_true(3s, () => outlooks(tab)[0] == "awake")
  expect instruments(tab)[0].ends_with("2304") and tab.is_visible("0 of 5 delivered")
  expect becomes_true(3s, () => outlooks(tab)[0] == "delivered")
  expect tab.is_visible("1 of 5 delivered") and outlooks(tab)[1] == "asleep"
}

test "a passenger whose world isn't passed misses it" {
  tab = open_tab("/")
  tab.set_frame_rate(10)
  tab.type("Speed", "100")
  tab.click("Launch")
  expect becomes_true(8s, () => outlooks(tab)[0] == "missed")
  expect instruments(tab)[0].ends_with("2307") and tab.is_visible("0 of 5 delivered")
}

test "a pause stops time, and so does a hidden tab" {
  tab = open_and_aim(night_mail.recorded)
  tab.click("Launch")
  wait(1s)
  tab.click("Pause")
  paused = instruments(tab)
  wait(5s)
  expect instruments(tab) == paused and tab.is_visible("5 of 5 on course")
  tab.click("Resume")
  tab.hide()
  wait(1m)
  tab.show()
  wait(500ms)
  expect instruments(tab) != paused and outlooks(tab)[1] == "asleep"
}

test "going back to the dock keeps the plan, and the next launch starts afresh" {
  tab = open_and_aim(night_mail.recorded)
  tab.click("Launch")
  wait(3s)
  tab.click("Pause")
  tab.click("Back to dock")
  expect readings(tab) == ["22 Jan 2303", "29.7° left", "5.19 km/s"]
  tab.click("Launch")
  expect instruments(tab)[0] == "Jan 2303" and tab.is_visible("0 of 5 delivered")
  expect tab.is_visible("Pause")
}

test "the camera follows the ship, unless the player asks for less motion" {
  tab = open_tab("/")
  tab.set_frame_rate(10)
  is_still = each(false, true)
  tab.set_reduced_motion(is_still)
  tab.reload()
  tab.click("Launch")
  wait(2s)
  expect shows(tab, Vector {}, "#fff1c9") == is_still
}

test "a double click on Launch doesn't skip the flight" {
  tab = open_tab("/")
  tab.double_click("Launch")
  expect tab.is_visible("Resume")
}

// Each answer has some on course and some not, so a list that's out of step would show.
test "those who are shown as on course are the ones whose postcards say that they were delivered" {
  tab = open_tab("/")
  (heading, expected) = each((-270, "ynynn"), (-400, "nynnn"))
  set_dials(tab, Launch { ..night_mail.recorded, heading })
  shown = outlooks(tab).map(outlook => outlook == "on course")
  expect shown.map(it => if it { "y" } else { "n" }).join("") == expected
  count = shown.count(it => it)
  expect tab.is_visible("{count} of 5 on course") and tab.count(css(".waking.served")) == count
  fly_to_end(tab)
  expect tab.texts(css(".postmark b")).map(mark => mark == "Delivered") == shown
  expect tab.is_visible("The Night Mail: {count} of 5 delivered")
}
