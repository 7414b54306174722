import random
import ../rules/plan { Launch, Plan }
import ../rules/samples { at_the_sun, night_mail, opening_aim }
import ../rules/stop { stops_on }
import ../rules/timetable { Sailing, opening_launch }
import ../rules/trip { Trip }
import ../rules/voyage { Voyage }
import ../story/cast { tickets_for }
import ./camera { overview }
import ./frame { frame_of }

// The chart on a desktop, and on two phones.
const sizes: List<Vector> = [
  Vector { x: 904.0, y: 704.0 },
  Vector { x: 390.0, y: 320.0 },
  Vector { x: 320.0, y: 240.0 },
]

pub fn scene_of(sailing: Sailing, voyage: Voyage, launch: Launch, size: Vector) -> Scene {
  trip = Trip(voyage, Plan { launch })
  Scene {
    trip,
    stops: stops_on(trip.route, voyage.passengers),
    tickets: tickets_for(sailing, voyage),
    camera: overview(frame_of(voyage), size),
    time: F64(launch.week),
  }
}

fn words(launch: Launch) -> List<Text> {
  labels_of(scene_of(:night_mail, night_mail, launch, sizes[0])).0.map(it => it.lines.join(" "))
}

test "each world is dated by its bead" {
  expect words(opening_aim.launch) == [
    "✓ Verdigris Mar 2305",
    "Tarn Feb 2308",
    "Ember Dec 2315",
    "Saturn Dec 2320",
    "Vesper Nov 2323",
  ]
}

test "a world that has no bead has no date" {
  expect words(at_the_sun) == ["Verdigris Jan 2304", "Tarn", "Ember", "Saturn", "Vesper"]
}

fn corners(area: Area) -> (Vector, Vector) {
  (area.center - area.size / 2.0, area.center + area.size / 2.0)
}

fn check_labels(scene: Scene) {
  (worlds, handle) = labels_of(scene)
  size = scene.camera.size
  expect worlds.size == 5 and worlds == labels_of(Scene { ..scene, held: none }).0
  held = scene.ship_pixel(scene.held else panic("it's always held"))
  if 0.0 <= held.x <= size.x and 0.0 <= held.y <= size.y - foot { expect handle is not none }

  labels = if handle is some(date) { worlds + [date] } else { worlds }
  for index, one in labels {
    (low, high) = corners(one.area)
    expect min(low.x, low.y) >= 0.0 and high.x <= size.x and high.y <= size.y
    for other in labels[..index] {
      (from, to) = corners(other.area)
      expect max(max(low.x - to.x, from.x - high.x), max(low.y - to.y, from.y - high.y)) > -1e-9
    }
  }
}

test "on every voyage, each label finds room on the chart, clear of the others" {
  sailing = each(Sailing.all)
  voyage = sailing.voyage()
  var rng = random.new(Int(sailing))
  launches = List.filled_by(15, _ => Launch {
    week: rng.below(144),
    heading: rng.below(1801) - 900,
    speed: 100 + rng.below(801),
  })

  for launch in launches + [voyage.recorded, opening_launch(voyage)] {
    for size in sizes {
      scene = scene_of(sailing, voyage, launch, size)
      check_labels(Scene { ..scene, held: rng.below(scene.trip.route.ships.size) })
    }
  }
}

test "a point that's dragged off the chart takes its date with it" {
  scene = scene_of(:night_mail, night_mail, Launch { week: 7, heading: 0, speed: 900 }, sizes[0])
  expect labels_of(Scene { ..scene, held: 20 }).1?.lines == ["Jun 2301"]
  expect labels_of(Scene { ..scene, held: 900 }).1 is none
}
