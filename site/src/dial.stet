import icons { Icon }
import ./history

// A slider for large moves, between two buttons for the smallest ones. `reading` is its value in
// words.
pub view Dial(label: Str, reading: Str, setting: Int, low: Int, high: Int, on.turn: Int) {
  <div class="dial" role="group" aria-label="{label} controls" on.keydown={history.hold_key(event)}>
    <span class="dial-label">{label}</span>
    <span class="reading">{reading}</span>
    <button
      class="icon ghost"
      aria-label="{label}: one step down"
      on.click={on.turn(max(setting - 1, low))}
    >
      <Icon name={icons.minus}/>
    </button>
    <input
      type="range"
      aria-label={label}
      aria-valuetext={reading}
      min={low}
      max={high}
      value={setting}
      on.pointerdown={history.hold_pointer(event)}
      on.input={on.turn(value.clamp(low, high))}
    />
    <button
      class="icon ghost"
      aria-label="{label}: one step up"
      on.click={on.turn(min(setting + 1, high))}
    >
      <Icon name={icons.plus}/>
    </button>
  </div>
}
