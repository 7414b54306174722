import test_tabs { becomes_true, css, open_tab, wait }
import ./helpers { set_dials }
import ./rules/plan { Launch }
import ./rules/timetable { Sailing }

with test_tabs

const night_mail = Sailing.night_mail.voyage()

test "the advice names the first stop that's missed, and knows a win and a fall" {
  tab = open_tab("/")
  expect tab.has_text(css(".advice"), "bead to Tarn") and tab.has_text(css(".advice"), "Mr. Pym")
  set_dials(tab, night_mail.recorded)
  expect tab.texts(css(".advice")) == ["Everyone's on course. Launch when you're ready."]
  set_dials(tab, Launch { week: 0, heading: 1800, speed: 900 })
  expect tab.has_text(css(".advice"), "falls into the sun")
}

test "the advice doesn't point to a bead that's off the chart" {
  tab = open_tab("/")
  tab.click(css(".current"))
  tab.click("Snooze Button")
  set_dials(tab, Launch { week: 0, heading: 0, speed: 900 })
  expect tab.has_text(css(".advice"), "wakes far off course.")
}

test "in flight, the advice is to drag only once there's a correction to drag by" {
  tab = open_tab("/")
  tab.click("Launch")
  wait(100ms)
  tab.click("Pause")
  expect tab.has_text(css(".advice"), "Mr. Pym will miss Tarn.")
  tab.click("Correct the course")
  expect tab.has_text(css(".advice"), "bead to Tarn. It comes after the piano")
}

test "the news tells the last three things that happened, and nothing that's still to come" {
  tab = open_tab("/")
  tab.set_frame_rate(10)
  set_dials(tab, night_mail.recorded)
  tab.click("Launch")
  expect tab.texts(css(".news")) == ["Jan 2303 The ship is flung at 5.19 km/s."]
  expect becomes_true(5s, () => tab.has_text(css(".news"), "Verdigris steals 1.5 km/s."))
  news = tab.texts(css(".news"))
  expect news.size == 3 and news[0] == "Jan 2304 Aunt Ottilie wakes, and looks for Verdigris."
  expect news[1].ends_with("Aunt Ottilie steps off at Verdigris.")
}

test "once a stop has been missed, the advice moves on to the next" {
  tab = open_tab("/")
  tab.set_frame_rate(10)
  tab.type("Speed", "100")
  tab.click("Launch")
  wait(4s)
  tab.click("Pause")
  expect tab.has_text(css(".advice"), "Mr. Pym will miss Tarn.")
}
