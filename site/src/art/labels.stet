// The words on the plan: each world's name and date, and the date of the point that's held.
import browser
import math { pi }
import ../rules/calendar { month_text }
import ../rules/vector { Vector }
import ./layout { Area, Circle, Layout }
import ./pen { Pen, cream, faded, label, stroke, trace_line }
import ./planet { planet_radius }
import ./preview { handle_radius, meeting_pixel, name_text }
import ./scene { Scene }

// In pixels. Words in a wider font are squeezed to fit.
const letter_width = 7.5
const line_height = 14.0
const padding = 2.0

// The chart fades out at its foot.
const foot = 14.0

// A label that's any farther from its subject is tied to it by a line.
const longest_gap = 10.0

pub data Label { lines: List<Text>, color: Literal, subject: Circle, area: Area }

fn size_of(lines: [Text]) -> Vector {
  letters = lines.map(line => line.char_count()).max() else 0
  Vector {
    x: F64(letters) * letter_width + 2.0 * padding,
    y: F64(lines.size) * line_height + 2.0 * padding,
  }
}

// The worlds' labels, and then the handle's. That's placed last, so that it moves no other.
pub fn labels_of(scene: Scene) -> (List<Label>, Label?) {
  size = scene.camera.size - Vector { y: foot }
  var room = Layout(Area { center: size / 2.0, size }, landmarks(scene)), worlds = List<Label>()
  for index, stop in scene.stops {
    place = scene.tickets[index].place
    var lines: List<Text> = [name_text(place, stop.is_served())]
    if stop.nearest is some(bead) { lines.push(month_text(bead.week)) }
    radius = stop.passenger.world.ring * scene.camera.scale
    subject = Circle { center: meeting_pixel(scene, stop), radius }
    area = room.place(size_of(lines), subject, pi / 2.0) else continue
    worlds.push(Label { lines, color: place.color, subject, area })
  }

  week = scene.held else return (worlds, none)
  date: List<Text> = [month_text(week)]
  center = scene.pixel_of(scene.trip.route.ship_at(F64(week)).position)
  handle = Circle { center, radius: handle_radius }
  spot = room.place(size_of(date), handle, -pi / 2.0)
  (worlds, spot.map(area => Label { lines: date, color: cream, subject: handle, area }))
}

// The sun, the worlds, the beads and the colored stretches of the route.
fn landmarks(scene: Scene) -> List<Circle> {
  last_week = scene.trip.route.last_week()
  var circles: List<Circle> = [Circle { center: scene.pixel_of(Vector {}), radius: 20.0 }]
  for stop in scene.stops {
    radius = 2.0 * planet_radius(stop.passenger.world, scene.camera)
    circles.push(Circle { center: meeting_pixel(scene, stop), radius })
    if stop.nearest is some(bead) {
      circles.push(Circle { center: scene.ship_pixel(bead.week), radius: 14.0 })
    }

    for week in stop.passenger.wakes()..min(stop.passenger.sleeps(), last_week) by 12 {
      circles.push(Circle { center: scene.ship_pixel(week), radius: 2.0 })
    }
  }

  circles
}

pub fn draw_label(pen: Pen, it: Label) {
  Circle { center, radius } = it.subject
  near_edge = it.area.nearest_to(center)
  distance = near_edge.distance_to(center)
  if distance > radius + longest_gap {
    trace_line(pen, [near_edge, center.toward(near_edge, radius / distance)])
    stroke(pen, faded(it.color, 0.7), 1.0)
  }

  for row, line in it.lines {
    drop = (F64(row) - F64(it.lines.size - 1) / 2.0) * line_height
    spot = it.area.center + Vector { y: drop }
    label(pen, line, spot, it.color, max_width: it.area.size.x - 2.0 * padding)
  }
}
