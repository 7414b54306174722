import icons { Icon }
import ./history

// A slider for large moves, between two buttons for the smallest ones. `reading` is its value in
// words.
pub view Dial(label: Str, reading: Str, setting: Int, low: Int, high: Int, on.turn: Int) {
  live name = label.replace(" ", "-")

  // On a phone, part of it may be under the chart or Launch.
  fn turn(to: Int) {
    on.turn(to)
    Window.scroll_into_view("dial-{@name}")
  }

  <div
    id="dial-{@name}"
    class="dial"
    role="group"
    aria-label="{label} controls"
    on.keydown={history.hold_key(event)}
  >
    <span class="dial-label">{label}</span>
    <span class="reading">{reading}</span>
    <button
      class="icon ghost"
      aria-label="{label}: one step down"
      on.click={turn(max(setting - 1, low))}
    >
      <Icon name={icons.minus}/>
    </button>
    <input
      type="range"
      aria-label={label}
      aria-valuetext={reading}
      min={low}
      max={high}
      value={setting}
      on.pointerdown={history.hold_pointer(event)}
      on.input={turn(value.clamp(low, high))}
    />
    <button
      class="icon ghost"
      aria-label="{label}: one step up"
      on.click={turn(min(setting + 1, high))}
    >
      <Icon name={icons.plus}/>
    </button>
  </div>
}
