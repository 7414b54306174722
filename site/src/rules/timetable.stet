// The voyages that can be played. Their seeds were picked from a long search, for recorded flights
// that need the worlds' gravity and forgive a slightly wrong aim. timetable.tests holds them to
// that.
import ./calendar { weeks_per_year }
import ./charting { Level, chart }
import ./plan { Launch }
import ./voyage { Voyage }

pub table Sailing | title: Str        | level: Level | seed: Int {
  night_mail      | "The Night Mail"  | :gentle      | 1354673
  forty_winks     | "Forty Winks"     | :gentle      | 247509
  milk_run        | "The Milk Run"    | :gentle      | 134891
  long_lie_in     | "The Long Lie-In" | :gentle      | 268542
  counting_sheep  | "Counting Sheep"  | :brisk       | 557484
  small_hours     | "The Small Hours" | :brisk       | 363718
  red_eye         | "The Red-Eye"     | :brisk       | 244546
  snooze_button   | "Snooze Button"   | :brisk       | 93489
  sleepwalker     | "The Sleepwalker" | :wild        | 507703
  toss_and_turn   | "Toss and Turn"   | :wild        | 513890
  fever_dream     | "Fever Dream"     | :wild        | 401216
  rude_awakening  | "Rude Awakening"  | :wild        | 586748
}

pub fn Sailing.number(self) -> Int { Int(self) + 1 }

pub fn Sailing.next(self) -> Sailing? { Sailing.all.get(Int(self) + 1) }

pub fn Sailing.voyage(self) -> Voyage {
  chart(@level, @seed) else panic("the timetable has a seed that charts no voyage")
}

// Where the player's aim starts. It's in the same half year as the recorded launch, since the date
// is the hardest of the three to find.
pub fn opening_launch(voyage: Voyage) -> Launch {
  half_year = weeks_per_year / 2
  Launch { week: voyage.recorded.week / half_year * half_year, heading: 0, speed: 400 }
}
