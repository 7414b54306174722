// The chart and the buttons beside it.
import json
import test_tabs { css }
import ./art/labels { scene_of }
import ./art/layout { Area, Circle }
import ./art/preview { meeting_pixel }
import ./art/scene { Scene }
import ./helpers { open_plan, open_saved, readings, shows_at_pixel, tally }
import ./rules/plan { Launch, Plan }
import ./rules/timetable { Sailing, opening_launch }

with test_tabs

test "on a phone that's on its side, the bead at Saturn can be seen and dragged" {
  launch = Launch { week: 77, heading: -1, speed: 497 }
  tab = open_plan(Plan { launch }, sailing: :counting_sheep, device: :sideways_phone)
  winning: List<Text> = ["8 Aug 2302", "0.1° left", "4.97 km/s"]
  expect readings(tab) == winning

  chart = tab.bounding_box(css("#chart"))
  canvas = Vector { x: chart.width, y: chart.height }
  shown = scene_of(:counting_sheep, Sailing.counting_sheep.voyage(), launch, canvas)
  beads = shown.stops.filter_map(stop => stop.nearest.map(bead => shown.ship_pixel(bead.week)))
  for who in 0..5 {
    expect shows_at_pixel(tab, beads[who], shown.tickets[who].place.color)
  }

  tab.finger_down(css("#chart"), beads[4].x, beads[4].y)
  tab.finger_move(css("#chart"), beads[4].x - 30.0, beads[4].y + 20.0)
  tab.finger_up()
  expect readings(tab) != winning and tab.count(css("dialog")) == 0
  tab.tap("Undo")
  expect readings(tab) == winning and tally(tab) == "5 of 5 on course"
  tab.tap(css(".current"))
  expect tab.is_visible("Voyages")
}

// The phones on their sides, a tablet, each side of the widths at which the layout changes, and
// larger screens.
const windows = [
  (390, 800), (832, 390), (833, 390), (844, 390), (915, 412), (1024, 700), (1100, 900),
  (1279, 650), (1280, 500), (1280, 800), (1366, 650), (1920, 1080),
]

// Each ring and each bead.
fn circles_on(shown: Scene) -> List<Circle> {
  var circles = List<Circle>()
  for stop in shown.stops {
    radius = stop.passenger.world.ring * shown.camera.scale
    circles.push(Circle { center: meeting_pixel(shown, stop), radius })
    if stop.nearest is some(bead) {
      circles.push(Circle { center: shown.ship_pixel(bead.week), radius: 7.0 })
    }
  }

  circles
}

test "no button covers a ring or a bead of any voyage's opening aim or recorded launch" {
  set_time_limit(120s)
  sailing = each(Sailing.all)
  voyage = sailing.voyage()
  tab = open_saved(json.fill(`{"sailing":?}`, sailing.name))
  for (width, height) in windows {
    tab.resize(width, height)
    (chart, buttons) = (tab.bounding_box(css("#chart")), tab.bounding_boxes(css("button")))
    canvas = Vector { x: chart.width, y: chart.height }
    circles = [opening_launch(voyage), voyage.recorded].flat_map(
      launch => circles_on(scene_of(sailing, voyage, launch, canvas))
    )
    is_covered = buttons.any(box => {
      extent = Vector { x: box.width, y: box.height }
      corner = Vector { x: box.x - chart.x, y: box.y - chart.y }
      area = Area { center: corner + extent / 2.0, size: extent }
      circles.any(it => area.nearest_to(it.center).distance_to(it.center) < it.radius)
    })

    culprit = if is_covered { "a window of {width} by {height}" } else { "" }
    expect culprit == ""
  }
}
