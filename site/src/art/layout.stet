// Finds room on the chart for labels. Everything here is in pixels.
import math { tau }
import ../rules/vector { Vector, polar }

const directions = 12
const gaps: List<F64> = [3.0, 18.0, 40.0, 70.0, 110.0]

// A label would go this many pixels out of its way, to cover one pixel less of a circle.
const dislike_of_covering = 4.0

pub data Circle { center: Vector, radius: F64 }
pub data Area { center: Vector, size: Vector }

pub fn Area.is_clear_of(self, other: Area) -> Bool {
  (@center.x - other.center.x).abs() >= (@size.x + other.size.x) / 2.0
    or (@center.y - other.center.y).abs() >= (@size.y + other.size.y) / 2.0
}

pub fn Area.nearest_to(self, point: Vector) -> Vector {
  @center + limited(point - @center, @size / 2.0)
}

fn Area.gap_to(self, circle: Circle) -> F64 {
  @nearest_to(circle.center).distance_to(circle.center) - circle.radius
}

fn limited(offset: Vector, limit: Vector) -> Vector {
  Vector { x: max(-limit.x, min(offset.x, limit.x)), y: max(-limit.y, min(offset.y, limit.y)) }
}

// Labels go within `bounds`, and would rather not cover the `landmarks`.
pub type Layout { bounds: Area, landmarks: List<Circle>, taken: List<Area> = [] }
  claim every later in 0..@taken.size {
    every earlier in 0..later { @taken[later].is_clear_of(@taken[earlier]) }
  }

pub fn Layout.new(bounds: Area, landmarks: List<Circle>) -> Layout { Layout { bounds, landmarks } }

// Takes room beside `subject`, at the angle `side` if that's as good as any. It's none if the
// subject is out of bounds, or there's no room left nearby.
pub fn Layout.place(edit self, size: Vector, subject: Circle, side: F64) -> Area? {
  claim identical(@taken, if result is some(area) { old @taken + [area] } else { old @taken })

  if @bounds.gap_to(subject) > 0.0 { return none }
  var best: Area? = none, least_cost = F64.infinity()
  for gap in gaps {
    invariant if best is some(area) {
      every other in @taken { area.is_clear_of(other) }
    }

    for turn in 0..directions {
      invariant if best is some(area) {
        every other in @taken { area.is_clear_of(other) }
      }

      area = @beside(size, subject, gap, polar(1.0, side + tau * F64(turn) / F64(directions)))
      detour = max(gap, area.gap_to(subject).abs()) + F64(min(turn, directions - turn))
      if detour >= least_cost or not @taken.all(other => area.is_clear_of(other)) { continue }
      cost = detour + @covering(area)
      if cost < least_cost { (best, least_cost) = (some(area), cost) }
    }
  }

  @taken.push(try best)
  best
}

fn Layout.beside(self, size: Vector, subject: Circle, gap: F64, direction: Vector) -> Area {
  near_edge = subject.center + direction * (subject.radius + gap)
  center = near_edge + limited(direction * size.x * 0.6, size / 2.0)
  room = (@bounds.size - size) / 2.0
  Area { center: @bounds.center + limited(center - @bounds.center, room), size }
}

fn Layout.covering(self, area: Area) -> F64 {
  dislike_of_covering * @landmarks.sum(circle => max(0.0, -area.gap_to(circle)))
}
