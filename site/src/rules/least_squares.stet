// Turns two knobs to make a list of errors small, by the Gauss-Newton method.
import ./vector { Vector }

const rounds = 3
const step_shares: List<F64> = [1.0, 0.4, 0.1, 0.025]

// `cost` is the sum of the squares of the errors.
pub data Fit { knobs: Vector, cost: F64 }

// The answer is never worse than `start`. `probe` is a small turn of a knob, to measure slopes by.
pub fn fit(start: Vector, probe: F64, errors_at: fn(Vector) -> List<F64>) -> Fit {
  var knobs = start, errors = errors_at(start)
  for _ in 0..rounds {
    across = errors_at(knobs + Vector { x: probe })
    up = errors_at(knobs + Vector { y: probe })
    slopes = List.filled_by(
      errors.size,
      i => Vector { x: across[i] - errors[i], y: up[i] - errors[i] } / probe,
    )
    step = best_step(slopes, errors) else break
    (knobs, errors) = improve(knobs, step, cost_of(errors), errors_at) else break
  }

  Fit { knobs, cost: cost_of(errors) }
}

fn cost_of(errors: [F64]) -> F64 { errors.sum(error => error * error) }

// The turn that would be best if each error kept to its slope. It's none if no one turn is best.
fn best_step(slopes: [Vector], errors: [F64]) -> Vector? {
  var first_row = Vector {}, second_row = Vector {}, downhill = Vector {}
  for i, slope in slopes {
    first_row += slope * slope.x
    second_row += slope * slope.y
    downhill -= slope * errors[i]
  }

  determinant = first_row.cross(second_row)
  if determinant <= 0.0 { return none }
  Vector { x: downhill.cross(second_row), y: first_row.cross(downhill) } / determinant
}

// Slopes change along the way, so this tries shorter steps until one helps.
fn improve(
  knobs: Vector,
  step: Vector,
  cost: F64,
  errors_at: fn(Vector) -> List<F64>,
) -> (Vector, List<F64>)? {
  for share in step_shares {
    turned = knobs + step * share
    errors = errors_at(turned)
    if cost_of(errors) < cost { return (turned, errors) }
  }

  none
}

test "it finds where two lines cross" {
  found =
    fit(Vector {}, 1.0, knobs => [knobs.x + 2.0 * knobs.y - 7.0, 3.0 * knobs.x - knobs.y - 7.0])
  expect found.knobs.distance_to(Vector { x: 3.0, y: 2.0 }) < 1e-9
}

test "it stays put if the knobs do nothing" {
  expect fit(Vector { x: 4.0 }, 1.0, _ => [3.0]) == Fit { knobs: Vector { x: 4.0 }, cost: 9.0 }
}
