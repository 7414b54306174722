import test_tabs { BrowserTab, becomes_true, css, open_tab, wait }
import ./helpers {
  instruments, open_and_aim, open_plan, outlooks, pick, pixel_of, readings, set_dials, setting,
  tally,
}
import ./rules/plan { Correction, Launch, Plan }
import ./rules/samples { near_miss, night_mail, unnudged }
import ./rules/timetable { Sailing, opening_launch }

with test_tabs

test "the advice names the first stop that's missed, and knows a win and a fall" {
  tab = open_tab("/")
  expect tab.has_text(css(".advice"), "bead to Tarn") and tab.has_text(css(".advice"), "Mr. Pym")
  set_dials(tab, night_mail.recorded)
  expect tab.texts(css(".advice")) == ["Everyone's on course. Launch when you're ready."]
  set_dials(tab, Launch { week: 0, heading: 1800, speed: 900 })
  expect tab.has_text(css(".advice"), "falls into the sun")
}

test "the advice doesn't point to a bead that's off the chart" {
  tab = open_tab("/")
  pick(tab, "Snooze Button")
  set_dials(tab, Launch { week: 0, heading: 0, speed: 900 })
  expect tab.has_text(css(".advice"), "wakes far off course.")
}

test "in flight, the advice is to drag only once there's a correction to drag by" {
  tab = open_tab("/")
  tab.click("Launch")
  wait(100ms)
  tab.click("Pause")
  expect tab.has_text(css(".advice"), "Mr. Pym will miss Tarn.")
  tab.click("Correct the course")
  expect tab.has_text(css(".advice"), "bead to Tarn. It comes after the piano")
}

test "the news tells the last three things that happened, and nothing that's still to come" {
  tab = open_and_aim(night_mail.recorded)
  tab.click("Launch")
  expect tab.texts(css(".news")) == ["Jan 2303 The ship is flung at 5.19 km/s."]
  expect becomes_true(5s, () => tab.has_text(css(".news"), "Verdigris steals 1.5 km/s."))
  news = tab.texts(css(".news"))
  expect news.size == 3 and news[0] == "Jan 2304 Aunt Ottilie wakes, and looks for Verdigris."
  expect news[1].ends_with("Aunt Ottilie steps off at Verdigris.")
}

test "once a stop has been missed, the advice moves on to the next" {
  tab = open_tab("/")
  tab.set_frame_rate(10)
  tab.type("Speed", "100")
  tab.click("Launch")
  wait(4s)
  tab.click("Pause")
  expect tab.has_text(css(".advice"), "Mr. Pym will miss Tarn.")
}

// The glowing bead has a cream circle around it.
fn glows(tab: BrowserTab, week: Int) -> Bool {
  route = night_mail.route_of(Plan { launch: opening_launch(night_mail) })
  bead = pixel_of(tab, route.ships[week].position)
  color = tab.color_at(css("#chart"), bead.x - 13.0, bead.y)
  min(color.r, color.g) > 200
}

// Mr. Pym is awake until 2310, but his bead is in February 2308. Juno Vega's is in December 2315.
test "the glow and the advice move on from a bead that's behind the ship" {
  tab = open_tab("/")
  tab.set_frame_rate(10)
  expect glows(tab, 342) and not glows(tab, 719)
  tab.click("Launch")
  expect becomes_true(10s, () => tab.has_text(css(".instruments"), "2309"))
  tab.click("Pause")
  wait(1s)
  expect tab.texts(css(".advice"))
    == ["Juno Vega will miss Ember. An early correction might mend that."]
  expect not glows(tab, 342) and glows(tab, 719)
}

// The ship flies at most 60 weeks a second. Near the end, each frame is less than a week.
fn pause_on(tab: BrowserTab, week: Int) {
  tab.set_frame_rate(10)
  loop {
    weeks_left = week - setting(tab, "Look ahead")
    if weeks_left <= 6 { break }
    wait(100ms * ((weeks_left - 1) / 6))
  }

  tab.set_frame_rate(100)
  while setting(tab, "Look ahead") < week { wait(10ms) }
  tab.press("l")
  tab.set_frame_rate(10)
  expect setting(tab, "Look ahead") == week
}

const february_2304 = 148
const july_2322 = 1032
const september_2322 = 1040

test "the advice names someone who's still awake, though their bead is behind the ship" {
  set_time_limit(120s)
  tab = open_plan(Plan { launch: near_miss }, sailing: :long_lie_in)
  tab.click("Launch")
  pause_on(tab, july_2322)
  expect tab.texts(css(".advice"))
    == ["Brother Anselm will miss Tarn. An early correction might mend that."]
  tab.click("Resume")
  pause_on(tab, september_2322)
  still_awake: List<Text> = [
    "Brother Anselm is still awake. Only a correction could reach Tarn now.",
  ]
  expect tab.texts(css(".years b")) == ["Sep 2322"] and tab.texts(css(".advice")) == still_awake
  tab.click("Correct the course")
  expect tab.texts(css(".advice")) == still_awake

  tab.type("Nudge direction", "300")
  tab.type("Nudge speed", "150")
  expect readings(tab) == ["8 Sep 2322", "30.0° right", "1.50 km/s"]
  expect tab.texts(css(".advice")) == ["Everyone's on course. Resume when you're ready."]
  tab.click("Skip to end")
  expect tab.is_visible("The Long Lie-In: 5 of 5 delivered")
}

test "once the piano has gone too, there's nobody left to steer for" {
  set_time_limit(120s)
  correction = Correction { week: 1000, heading: 0, speed: 1 }
  tab = open_plan(Plan { launch: near_miss, correction }, sailing: :long_lie_in)
  tab.click("Launch")
  pause_on(tab, september_2322)
  expect tab.has_text(css(".correction"), "went overboard on 1 Nov 2321")
  expect outlooks(tab)[4] == "0.11 AU off"
  expect tab.texts(css(".advice")) == ["There's nobody left to steer for."]
}

test "once the piano has gone, a miss that's still ahead is up to gravity" {
  tab = open_plan(Plan { ..unnudged, correction: Correction { week: 110, heading: 0, speed: 1 } })
  tab.click("Launch")
  pause_on(tab, february_2304)
  expect instruments(tab)[0] == "Feb 2304" and tally(tab) == "2 of 5 on course"
  expect tab.texts(css(".advice")) == ["The correction is spent. It's all up to gravity now."]
}
