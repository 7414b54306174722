import ../rules/timetable { Sailing }
import ../rules/vector { polar }

test "every ring is in the frame for as long as its passenger is awake" {
  voyage = each(Sailing.all).voyage()
  frame = frame_of(voyage)
  for passenger in voyage.passengers {
    for week in passenger.wakes()..passenger.sleeps() by 7 {
      center = passenger.world.orbit.position_at(F64(week))
      expect [0.0, 1.57, 3.14, 4.71].all(
        angle => frame.has(center + polar(passenger.world.ring, angle))
      )
    }
  }

  expect not frame.has(Vector { x: 13.0 }) and not frame.has(Vector { y: -13.0 })
}
