// The few notes that go with each event.
import ../rules/logbook { Event }
import ../rules/voyage { passenger_count }

// Pitches are in semitones above middle C. Each passenger has a note of a pentatonic scale.
const passenger_pitches: List<Int> = [0, 2, 4, 7, 9]

// `gap` is the time from one note to the next, in seconds.
pub data Tune { pitches: List<Int>, gap: F64 }

pub fn tune_for(event: Event) -> Tune {
  match event {
    :launched => Tune { pitches: [-12, -5, 0, 7], gap: 0.05 }
    :woke(who) => Tune { pitches: List.filled(4, passenger_pitches[who] + 24), gap: 0.07 }
    :left(who) => Tune { pitches: [0, 7, 12].map(step => passenger_pitches[who] + step), gap: 0.11 }
    :slept(_) | :towed => Tune { pitches: [-2, -3, -8], gap: 0.2 }
    :corrected => Tune { pitches: [-17, -16, -11, -5, -4, 1], gap: 0.02 }
    :flew_by(_) => Tune { pitches: [], gap: 0.0 }
  }
}

// A note that climbs with the number of passengers who are on course.
pub fn tune_for_count(served: Size) -> Tune {
  Tune { pitches: [passenger_pitches[served.clamp(1, passenger_count) - 1] + 12], gap: 0.0 }
}

// In hertz.
pub fn frequency_of(pitch: Int) -> F64 { 440.0 * (F64(pitch - 9) / 12.0).exp2() }

expect frequency_of(9) == 440.0 and frequency_of(0).is_near(261.63, 0.01)
expect tune_for(:left(3)).pitches == [7, 14, 19]
