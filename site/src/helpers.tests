// Steps and questions that the page's tests share.
import test_tabs { BrowserTab, TestColor, css }
import ./art/camera { overview }
import ./art/frame { frame_of }
import ./rules/plan { Launch }
import ./rules/timetable { Sailing }
import ./rules/vector { Vector }

const first_frame = frame_of(Sailing.night_mail.voyage())

pub fn set_dials(tab: BrowserTab, launch: Launch) {
  tab.type("Launch date", "{launch.week}")
  tab.type("Direction", "{launch.heading}")
  tab.type("Speed", "{launch.speed}")
}

pub fn readings(tab: BrowserTab) -> List<Text> { tab.texts(css(".reading")) }
pub fn outlooks(tab: BrowserTab) -> List<Text> { tab.texts(css(".outlook")) }

// Where a place is on the first voyage's chart, while the player aims.
pub fn pixel_of(tab: BrowserTab, place: Vector) -> Vector {
  box = tab.bounding_box(css("#chart"))
  overview(first_frame, Vector { x: box.width, y: box.height }).pixel_of(place)
}

pub fn color_of(tab: BrowserTab, place: Vector) -> TestColor {
  pixel = pixel_of(tab, place)
  tab.color_at(css("#chart"), pixel.x, pixel.y)
}

// Whether the chart has this color, of the form "#rrggbb", at a place.
pub fn shows(tab: BrowserTab, place: Vector, color: Str) -> Bool {
  seen = color_of(tab, place)
  [(seen.r, 1), (seen.g, 3), (seen.b, 5)].all(((level, at)) => {
    (level - (color[at..at + 2].parse_digits(16) else panic("that isn't a color"))).abs() <= 12
  })
}

pub fn point_at(tab: BrowserTab, place: Vector) {
  pixel = pixel_of(tab, place)
  tab.point_at(css("#chart"), pixel.x, pixel.y)
}
