// Chimes for what happens, and the button that silences them.
import browser
import icons { Icon }
import ./game
import ./input/hand
import ./saves
import ./story/tunes { Tune, frequency_of, tune_for, tune_for_count }

const loudness = 0.09
const ring_seconds = 0.9

// A browser allows sound only after a click or a key press, so this is made for the first note.
var audio: AudioContext? = none

var last_served = 0

task chime_for_news {
  restart on game.news_count

  if game.phase == :flying and game.news_count > 0 {
    play(tune_for(game.entries[game.news_count - 1].event))
  }
}

task chime_as_a_bead_drops_in {
  restart on game.served

  if hand.is_dragging and game.served > @last_served { play(tune_for_count(game.served)) }
  @last_served = game.served
}

fn play(tune: Tune) {
  if saves.is_muted { return }
  if @audio is none and window.supports("AudioContext") { @audio = AudioContext() }
  context = @audio else return
  for index, pitch in tune.pitches {
    ring(context, frequency_of(pitch), context.current_time + F64(index) * tune.gap)
  }
}

fn ring(context: AudioContext, frequency: F64, start: F64) {
  tone = OscillatorNode(context, frequency: frequency, type: :triangle)
  volume = GainNode(context)
  volume.gain.set_value_at_time(loudness, start)
  volume.gain.exponential_ramp_to_value_at_time(0.0005, start + ring_seconds)
  tone.connect(volume)
  volume.connect(context.destination)
  tone.start(start)
  tone.stop(start + ring_seconds)
}

pub view SoundButton() {
  <button
    class="ghost icon"
    aria-label={if saves.is_muted { "Turn sound on" } else { "Turn sound off" }}
    on.click={saves.save_muted(not saves.is_muted)}
  >
    <Icon name={if saves.is_muted { icons.volume_x } else { icons.volume_2 }}/>
  </button>
}
