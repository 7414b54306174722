// Steps and questions that the page's tests share.
import json
import test_tabs { BrowserTab, TestColor, css, open_blank_tab, open_tab, wait }
import ./art/camera { overview }
import ./art/frame { frame_of }
import ./rules/plan { Correction, Launch, Plan }
import ./rules/samples { night_mail }
import ./rules/timetable { Sailing }
import ./rules/vector { Vector }

const first_frame = frame_of(night_mail)

// Clicks after long enough that it isn't the second half of a double click.
pub fn click_afresh(tab: BrowserTab, target: Str) {
  wait(600ms)
  tab.click(target)
}

pub fn click_each(tab: BrowserTab, buttons: [Str]) {
  for button in buttons { tab.click(button) }
}

// Goes from the dock to the ending.
pub fn fly_to_end(tab: BrowserTab) { click_each(tab, ["Launch", "Skip to end"]) }

// Flies to the end and comes back to the dock. Returns whether the ending said "New best".
pub fn sets_new_best(tab: BrowserTab) -> Bool {
  fly_to_end(tab)
  is_new_best = tab.is_visible("New best")
  tab.click("Aim again")
  is_new_best
}

pub fn pick(tab: BrowserTab, title: Str) {
  tab.click(css(".current"))
  tab.click(title)
}

pub fn set_dials(tab: BrowserTab, launch: Launch) {
  tab.type("Launch date", "{launch.week}")
  tab.type("Direction", "{launch.heading}")
  tab.type("Speed", "{launch.speed}")
}

// A laptop's window is a short one, and a desktop's is the tests' usual one.
pub type Device = desktop | laptop | phone | sideways_phone

pub fn open_saved(text: Str, device: Device = :desktop) -> BrowserTab {
  tab = open_blank_tab()
  if device is :phone | :sideways_phone { tab.add_touch_screen() }
  match device {
    :desktop => {}
    :laptop => tab.resize(1366, 650)
    :phone => tab.resize(390, 800)
    :sideways_phone => tab.resize(844, 390)
  }

  load(tab, main_save_of(text))
  tab
}

// Opens the page with only that plan saved.
pub fn open_plan(
  plan: Plan,
  sailing: Sailing = :night_mail,
  device: Device = :desktop,
) -> BrowserTab {
  open_saved(text_of_plan(plan, sailing: sailing), device: device)
}

// Opens the page with nothing saved, and turns the dials. It has few frames, so flying is quick.
pub fn open_and_aim(launch: Launch) -> BrowserTab {
  tab = open_tab("/")
  tab.set_frame_rate(10)
  set_dials(tab, launch)
  tab
}

pub fn text_of_plan(plan: Plan, sailing: Sailing = :night_mail) -> Text {
  json.fill(`{"sailing":?,"plans":?}`, sailing.name, Map.of([sailing], it => (Text(it.name), plan)))
}

pub fn main_save_of(text: Str) -> Map<Text, Text> {
  Map.of(["progress"], key => (Text(key), Text(text)))
}

// Loads the page with just these texts stored, each under its key.
pub fn load(tab: BrowserTab, texts: Map<Text, Text>) {
  for key in tab.stored_keys(:local) { tab.store(:local, key, none, is_heard: false) }
  for key, text in texts { tab.store(:local, key, text, is_heard: false) }
  tab.visit("/")
}

pub fn stored(tab: BrowserTab) -> Map<Text, Text> {
  Map.of(tab.stored_keys(:local), key => (copy key, tab.stored(:local, key) else ""))
}

// Reads the plan from the sliders in the dock, and leaves the launch's on show.
pub fn shown_plan(tab: BrowserTab) -> Plan {
  tab.press_in("The fling", "end")
  correction = shown_correction(tab)
  tab.press("home")
  launch = Launch {
    week: setting(tab, "Launch date"),
    heading: setting(tab, "Direction"),
    speed: setting(tab, "Speed"),
  }

  Plan { launch, correction }
}

pub fn shown_correction(tab: BrowserTab) -> Correction? {
  if not tab.is_visible("Keep the piano") { return none }
  Correction {
    week: setting(tab, "Correction date"),
    heading: setting(tab, "Nudge direction"),
    speed: setting(tab, "Nudge speed"),
  }
}

// The setting of "Look ahead" is today's week, unless that slider is held.
pub fn setting(tab: BrowserTab, slider: Str) -> Int {
  tab.value(slider).to_int() else panic("that isn't a slider")
}

// A dial's slider, together with its words and buttons.
pub fn whole_dial(label: Str) -> Text { css("[aria-label='{label} controls']") }

pub fn enabled(tab: BrowserTab) -> List<Text> {
  names: List<Text> = ["Undo", "Redo"]
  names.filter(name => tab.is_enabled(name))
}

pub fn readings(tab: BrowserTab) -> List<Text> { tab.texts(css(".reading")) }
pub fn outlooks(tab: BrowserTab) -> List<Text> { tab.texts(css(".outlook")) }

// The date and the speed, in flight.
pub fn instruments(tab: BrowserTab) -> List<Text> { tab.texts(css(".instruments dd")) }

// The heading of the passenger list, such as "2 of 5 on course".
pub fn tally(tab: BrowserTab) -> Text {
  [heading] = tab.texts(css(".manifest h2")) else panic("there's one passenger list")
  heading
}

// On an upright phone, the chart and the count are on the screen, and the control is between them,
// with nothing over it.
pub fn expect_in_sight(tab: BrowserTab, control: Str) {
  (stage, chart) = (tab.bounding_box(css(".stage")), tab.bounding_box(css("#chart")))
  (actions, count) = (tab.bounding_box(css(".actions")), tab.bounding_box(css(".count")))
  expect chart.y >= 0.0 and chart.height >= 300.0 and actions.y + actions.height <= 800.0
  expect actions.y <= count.y and count.y + count.height <= 800.0
  expect tab.texts(css(".count")) == [tally(tab)]

  box = tab.bounding_box(control)
  expect stage.y + stage.height <= box.y and box.y + box.height <= actions.y
  expect box.x >= 0.0 and box.x + box.width <= 390.0
}

// What the list says of each voyage's best, such as "Best: 5 of 5, No hints". The Night Mail is
// first.
pub fn bests(tab: BrowserTab) -> List<Text> {
  tab.click(css(".current"))
  said = Sailing.all.map(sailing => {
    tab.texts(css("#best-{sailing.name}, #marks-{sailing.name} .marks span")).join(", ")
  })

  tab.click("Close")
  said
}

pub const open_flight = "Open best flight: The Night Mail"

// The figures of The Night Mail's kept flight, if there's one to open.
pub fn kept_figures(tab: BrowserTab) -> Text? {
  tab.click(css(".current"))
  can_open = tab.is_visible(open_flight)
  if can_open { tab.click(open_flight) }
  figures = tab.texts(css("figcaption")).first()
  if can_open { tab.click("Close this flight") }
  tab.click("Close")
  figures
}

pub const both_marks = "Best: 5 of 5, No hints, Piano kept"
pub const recorded_figures = "22 Jan 2303 · 29.7° left · 5.19 km/s"

pub const nudged_figures =
  "22 Jan 2303 · 29.7° left · 5.00 km/s, and a nudge of 0.17 km/s on 15 Apr 2303"

// Where a place is on the first voyage's chart, while the player aims.
pub fn pixel_of(tab: BrowserTab, place: Vector) -> Vector {
  box = tab.bounding_box(css("#chart"))
  overview(first_frame, Vector { x: box.width, y: box.height }).pixel_of(place)
}

pub fn color_of(tab: BrowserTab, place: Vector) -> TestColor {
  pixel = pixel_of(tab, place)
  tab.color_at(css("#chart"), pixel.x, pixel.y)
}

// Whether the chart has this color, of the form "#rrggbb", at a place.
pub fn shows(tab: BrowserTab, place: Vector, color: Str) -> Bool {
  shows_at_pixel(tab, pixel_of(tab, place), color)
}

pub fn shows_at_pixel(tab: BrowserTab, pixel: Vector, color: Str) -> Bool {
  seen = tab.color_at(css("#chart"), pixel.x, pixel.y)
  [(seen.r, 1), (seen.g, 3), (seen.b, 5)].all(((level, at)) => {
    (level - (color[at..at + 2].parse_digits(16) else panic("that isn't a color"))).abs() <= 12
  })
}

pub fn point_at(tab: BrowserTab, place: Vector) {
  pixel = pixel_of(tab, place)
  tab.point_at(css("#chart"), pixel.x, pixel.y)
}
