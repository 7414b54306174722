// The chart and the buttons beside it.
import json
import test_tabs { BrowserTab, css, open_blank_tab }
import ./art/labels { scene_of }
import ./art/scene { Scene }
import ./helpers { readings, shows_at_pixel }
import ./rules/plan { Launch, Plan }
import ./rules/timetable { Sailing }

with test_tabs

fn scene_on(tab: BrowserTab, sailing: Sailing, launch: Launch) -> Scene {
  chart = tab.bounding_box(css("#chart"))
  scene_of(sailing, sailing.voyage(), launch, Vector { x: chart.width, y: chart.height })
}

test "on a phone that's on its side, the bead at Saturn can be seen and dragged" {
  launch = Launch { week: 77, heading: -1, speed: 497 }
  tab = open_blank_tab()
  tab.add_touch_screen()
  tab.resize(844, 390)
  save = json.fill(`{"sailing":"counting_sheep","plans":{"counting_sheep":?}}`, Plan { launch })
  tab.store(:local, "progress", save)
  tab.visit("/")
  winning: List<Text> = ["8 Aug 2302", "0.1° left", "4.97 km/s"]
  expect readings(tab) == winning

  shown = scene_on(tab, :counting_sheep, launch)
  beads = shown.stops.filter_map(stop => stop.nearest.map(bead => shown.ship_pixel(bead.week)))
  for who in 0..5 {
    expect shows_at_pixel(tab, beads[who], shown.tickets[who].place.color)
  }

  tab.finger_down(css("#chart"), beads[4].x, beads[4].y)
  tab.finger_move(css("#chart"), beads[4].x - 30.0, beads[4].y + 20.0)
  tab.finger_up()
  expect readings(tab) != winning and tab.count(css("dialog")) == 0
  tab.tap("Undo")
  expect readings(tab) == winning and tab.texts(css(".manifest h2")) == ["5 of 5 on course"]
  tab.tap(css(".current"))
  expect tab.is_visible("Voyages")
}
