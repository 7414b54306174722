import test_tabs { css, open_tab, wait }
import ./helpers { color_of, instruments, readings }
import ./rules/samples { night_mail }

with test_tabs

// The voyage lasts 25 years, and Mr. Pym is awake for the three that follow its first seven.
test "each passenger's bar covers their waking years, and is filled if they're on course" {
  tab = open_tab("/")
  track = tab.bounding_box(css(".track"))
  bar = tab.bounding_boxes(css(".waking"))[1]
  expect (bar.x - track.x).is_near(track.width * 7.0 / 25.0, 1.0)
  expect bar.width.is_near(track.width * 3.0 / 25.0, 1.0)
  expect tab.count(css(".waking.served")) == 1
}

test "looking ahead moves the worlds to that date, and changes nothing else" {
  tab = open_tab("/")
  before = readings(tab)
  saturn = night_mail.system.worlds[3].orbit.position_at(880.0)
  expect color_of(tab, saturn).r < 60
  tab.type("Look ahead", "880")
  expect tab.texts(css(".years b")) == ["May 2319"] and color_of(tab, saturn).r > 150
  tab.focus("Speed")
  expect tab.texts(css(".years b")) == ["Jan 2303"] and readings(tab) == before
}

test "the slider springs back when it's let go" {
  tab = open_tab("/")
  tab.point_at("Look ahead", 400.0, 10.0)
  tab.pointer_down()
  expect tab.texts(css(".years b")) != ["Jan 2303"]
  tab.pointer_up()
  expect tab.texts(css(".years b")) == ["Jan 2303"] and tab.value("Look ahead") == "96"
}

test "in flight, the strip follows the date and can't be moved" {
  tab = open_tab("/")
  tab.set_frame_rate(10)
  tab.click("Launch")
  wait(1s)
  expect tab.is_disabled("Look ahead")
  expect tab.texts(css(".years b")) == instruments(tab)[..1]
}
