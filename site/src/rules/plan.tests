import math { pi }

// An AU a year is 4.7405 km/s. For a ship that's going up the chart, the right is along x.
test "every setting of the correction's dials pushes that way and that hard, and 1.5 km/s at most" {
  for heading in -half_turn..=half_turn {
    angle = F64(heading) * pi / 1800.0
    for speed in 0..=largest_correction {
      change = push(Vector { y: 3.0 }, heading, speed) * 4.7405
      wanted = Vector { x: angle.sin(), y: angle.cos() } * (F64(speed) / 100.0)
      expect change.distance_to(wanted) < 1e-12 and change.length() < 1.5 + 1e-12
    }
  }
}
