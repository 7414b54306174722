const giant = World { orbit: Orbit { radius: 4.0, phase: 0.0 }, mass: 1.0, ring: 1.0 }

test "an orbit of 4 AU takes eight years, counterclockwise" {
  expect giant.orbit.position_at(2.0 * 48.0).distance_to(Vector { y: 4.0 }) < 1e-9
  expect giant.orbit.position_at(8.0 * 48.0).distance_to(Vector { x: 4.0 }) < 1e-9
  expect giant.orbit.velocity_at(0.0).distance_to(Vector { y: pi }) < 1e-9
}

test "the Earth would travel at 29.8 km/s" {
  expect (Orbit { radius: 1.0, phase: 0.0 }.speed() / km_per_second).is_near(29.8, 0.05)
}

test "an orbit can be put through any place at any time" (x: i8, y: i8, week: Week) {
  place = Vector { x: F64(x) + 0.5, y: F64(y) }
  expect orbit_through(place, F64(week)).position_at(F64(week)).distance_to(place) < 1e-6
}

test "a world pulls toward itself, and only within its reach" {
  pull = giant.pull_on(Vector { x: 5.0 }, 0.0)
  expect pull.x.is_near(-0.169, 0.001) and pull.y == 0.0
  expect giant.pull_on(Vector { x: 2.3 }, 0.0).x > 0.0
  expect giant.pull_on(Vector { x: 5.81 }, 0.0).length() == 0.0
  expect giant.pull_on(Vector { x: -4.0 }, 0.0).length() == 0.0
  expect giant.pull_on(Vector { x: 4.0 }, 0.0).length() == 0.0
}

test "the sun's pull and a world's add up" {
  system = System { dock: Orbit { radius: 2.0, phase: 0.0 }, worlds: [giant] }
  expect system.pull_on(Vector { x: 5.0 }, 0.0).x.is_near(-1.579 - 0.169, 0.001)
}

test "a distance is measured to where the world is in that week" {
  expect giant.distance_to(Vector { x: 1.0, y: 4.0 }, 0).is_near(5.0, 1e-9)
  expect giant.distance_to(Vector { x: 1.0, y: 4.0 }, 96).is_near(1.0, 1e-9)
}
