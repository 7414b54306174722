import test_tabs { css, open_tab }
import ./art/labels { labels_of, scene_of }
import ./helpers { color_of, outlooks, readings, set_dials, shows, shows_at_pixel }
import ./rules/plan { Launch, Plan }
import ./rules/samples { night_mail }
import ./rules/timetable { Sailing, opening_launch }
import ./rules/vector { Vector }
import ./story/cast { tickets_for }

with test_tabs

test "the sun is drawn in its place" { expect shows(open_tab("/"), Vector {}, "#fff1c9") }

test "the dials read back what's set, and their buttons move one step" {
  tab = open_tab("/")
  set_dials(tab, Launch { week: 54, heading: -125, speed: 507 })
  expect readings(tab) == ["15 Feb 2302", "12.5° left", "5.07 km/s"]
  tab.click("Launch date: one step up")
  tab.click("Direction: one step up")
  tab.click("Speed: one step down")
  expect readings(tab) == ["22 Feb 2302", "12.4° left", "5.06 km/s"]
}

test "a dial stops at its ends" {
  tab = open_tab("/")
  set_dials(tab, Launch { week: 0, heading: 1800, speed: 900 })
  tab.click("Launch date: one step down")
  tab.click("Direction: one step up")
  tab.click("Speed: one step up")
  expect readings(tab) == ["1 Jan 2301", "straight back", "9.00 km/s"]
  expect outlooks(tab).all(outlook => outlook == "won't wake")
}

// A separate program, using the Runge-Kutta method, agreed with these distances to 0.02 AU.
test "the manifest lists each passenger, their waking years and how far off they are" {
  tab = open_tab("/")
  expect tab.is_visible("1 of 5 on course")
  expect tab.texts(css(".who")) == ["Aunt Ottilie", "Mr. Pym", "Juno Vega", "Dr. Okafor", "Biscuit"]
  expect tab.texts(css(".ticket"))[1] == "Tarn · awake 2308–2310"
  expect outlooks(tab) == ["on course", "0.66 AU off", "8.40 AU off", "7.84 AU off", "0.48 AU off"]
}

test "the recorded launch puts everyone on course, and the chart draws its real route" {
  tab = open_tab("/")
  expect not tab.is_visible("5 of 5 on course")
  set_dials(tab, night_mail.recorded)
  expect tab.is_visible("5 of 5 on course")
  expect tab.texts(css(".gain")) == ["−1.5", "+1.2", "+1.1", "−1.5", "+1.4"].map(it => "{it} km/s")

  route = night_mail.route_of(Plan { launch: night_mail.recorded })
  tickets = tickets_for(:night_mail, night_mail)
  for index, passenger in night_mail.passengers {
    color = tickets[index].place.color
    expect shows(tab, route.ships[passenger.wakes() + 3].position, color)
    expect not shows(tab, route.ships[passenger.wakes() - 6].position, color)

    // The very end of the route runs beneath Mr. Pym's stretch.
    if index < 4 {
      expect shows(tab, route.ships[passenger.sleeps() - 3].position, color)
    }
  }
}

test "on a phone and in a short window, nothing spills and Launch is in view" {
  tab = open_tab("/")
  (width, height) = each((360, 740), (1280, 600))
  tab.resize(width, height)
  button = tab.bounding_box("Launch")
  chart = tab.bounding_box(css("#chart"))
  expect max(button.y + button.height, chart.y + chart.height) <= F64(height)
  expect not tab.overflows_horizontally(css("html"))
  tab.click("Launch")
  expect not tab.overflows_horizontally(css("html"))
  tab.click("Skip to end")
  expect not tab.overflows_horizontally(css("html"))
}

test "nothing breaks under random use" {
  set_time_limit(120s)
  tab = open_tab("/")
  tab.set_frame_rate(4)
  tab.run_random_steps(80)
}

test "a world is drawn where it will be met, with a bead where the ship is then" {
  tab = open_tab("/")
  route = night_mail.route_of(Plan { launch: opening_launch(night_mail) })

  // Mr. Pym comes nearest to Tarn in February 2308. Tarn's sunward side is lit.
  tarn = night_mail.system.worlds[1].orbit.position_at(342.0)
  expect shows(tab, tarn * 0.968, "#7cc8ff")
  expect shows(tab, route.ships[342].position + Vector { x: 0.08 }, "#7cc8ff")
  expect not shows(tab, route.ships[380].position + Vector { x: 0.08 }, "#7cc8ff")
}

test "the ship is drawn on the previewed route, at the date that's shown" {
  tab = open_tab("/")
  route = night_mail.route_of(Plan { launch: opening_launch(night_mail) })
  nose = route.ships[500].position
    + route.ships[500].velocity * (0.24 / route.ships[500].velocity.length())
  expect not shows(tab, nose, "#f6eedc")
  tab.type("Look ahead", "500")
  expect shows(tab, nose, "#f6eedc")
}

test "a band covers a world's waking years, and a ring is filled once its stop is made" {
  tab = open_tab("/")
  orbit = night_mail.system.worlds[0].orbit
  awake = color_of(tab, orbit.position_at(270.0) * 1.02)
  asleep = color_of(tab, orbit.position_at(310.0) * 1.02)
  expect awake.g > asleep.g + 15

  // Verdigris is met in March 2305, and Tarn is missed in February 2308.
  made = color_of(tab, orbit.position_at(202.0) + Vector { x: 0.6, y: -0.3 })
  missed = color_of(tab, night_mail.system.worlds[1].orbit.position_at(342.0) + Vector { x: 0.7 })
  expect made.g > 55 and missed.g < 40
}

test "a stop that steals too little speed to show isn't listed as minus nothing" {
  tab = open_tab("/")
  set_dials(tab, Launch { week: 105, heading: -123, speed: 473 })
  expect tab.texts(css(".gain")).has("0.0 km/s")
}

test "each world's date is drawn in its full color, on a desktop and on a phone" {
  tab = open_tab("/")
  (width, height) = each((1280, 800), (390, 800))
  tab.resize(width, height)
  chart = tab.bounding_box(css("#chart"))
  size = Vector { x: chart.width, y: chart.height }
  (labels, _) = labels_of(scene_of(:night_mail, night_mail, opening_launch(night_mail), size))
  expect labels.size == 5
  for it in labels {
    along_date = List.filled_by(40, step => it.area.center + Vector { x: F64(step - 20), y: 6.0 })
    expect along_date.any(pixel => shows_at_pixel(tab, pixel, it.color))
  }
}
