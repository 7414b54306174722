import ./samples { night_mail }

test "an alarm puts the stop as near the middle of the waking years as it can" {
  expect alarm_for(10 * 48, 3) == 9 and alarm_for(10 * 48 + 47, 3) == 9
  expect alarm_for(10 * 48 + 23, 2) == 9 and alarm_for(10 * 48 + 24, 2) == 10
  expect alarm_for(5, 3) == 0
}

test "no alarms are set from a flight that misses a world" {
  expect Voyage.record(night_mail.system, night_mail.recorded, 3) == night_mail
  expect Voyage.record(night_mail.system, Launch { ..night_mail.recorded, speed: 100 }, 3) is none
}

test "no alarms are set if two passengers would be awake together, or for too few worlds" {
  expect Voyage.record(night_mail.system, night_mail.recorded, 5) is none
  four_worlds = System { ..night_mail.system, worlds: night_mail.system.worlds[..4] }
  expect Voyage.record(four_worlds, night_mail.recorded, 3) is none
}
