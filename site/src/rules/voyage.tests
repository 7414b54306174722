import ./timetable { Sailing }

test "an alarm puts the stop as near the middle of the waking years as it can" {
  expect alarm_for(10 * 48, 3) == 9 and alarm_for(10 * 48 + 47, 3) == 9
  expect alarm_for(10 * 48 + 23, 2) == 9 and alarm_for(10 * 48 + 24, 2) == 10
  expect alarm_for(5, 3) == 0
}

test "no alarms are set from a flight that misses a world" {
  voyage = Sailing.night_mail.voyage()
  expect Voyage.record(voyage.system, voyage.recorded, 3) == voyage
  expect Voyage.record(voyage.system, Launch { ..voyage.recorded, speed: 100 }, 3) is none
}

test "no alarms are set if two passengers would be awake together, or for too few worlds" {
  voyage = Sailing.night_mail.voyage()
  expect Voyage.record(voyage.system, voyage.recorded, 5) is none
  four_worlds = System { ..voyage.system, worlds: voyage.system.worlds[..4] }
  expect Voyage.record(four_worlds, voyage.recorded, 3) is none
}
