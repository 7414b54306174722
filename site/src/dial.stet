import browser
import icons { Icon }
import ./input/holds
import ./input/spot { spot_of }
import ./input/swipe { Swipe }

// A slider for large moves, between two buttons for the smallest ones. `reading` is its value in
// words.
pub view Dial(label: Str, reading: Str, setting: Int, low: Int, high: Int, on.turn: Int) {
  live name = label.replace(" ", "-")

  var swipe = Swipe.no_finger

  // On a phone, part of it may be under the chart or Launch.
  fn turn(to: Int) {
    on.turn(to)
    Window.scroll_into_view("dial-{@name}")
  }

  fn press(event: PointerEvent) {
    holds.hold_pointer(event)
    @swipe.press(event.touch or event.pen, spot_of(event_of(event.handle)))
  }

  // The browser has already moved the slider, so it's put back if the setting doesn't count.
  fn slide(to: Int, slider: HTMLInputElement?) {
    if @swipe.slide(to) { return turn(to) }
    if slider is some(it) { it.value = "{setting}" }
  }

  // A touch that lands where nothing listens isn't cancelable, and would pass for one that stops a
  // gliding page. So the whole dial listens, for a tap that's just off the slider.
  <div
    id="dial-{@name}"
    class="dial"
    role="group"
    aria-label="{label} controls"
    on.keydown={holds.hold_key(event)}
    on.pointermove={@swipe.move(spot_of(event_of(event.handle)))}
    on.touchstart={@swipe.touch(event_of(event.handle)?.cancelable != false)}
    on.touchend={@swipe.end()}
    on.touchcancel={@swipe.end()}
  >
    <span class="dial-label">{label}</span>
    <span class="reading">{reading}</span>
    <button
      class="icon ghost"
      aria-label="{label}: one step down"
      on.click={turn(max(setting - 1, low))}
    >
      <Icon name={icons.minus}/>
    </button>
    <input
      type="range"
      aria-label={label}
      aria-valuetext={reading}
      min={low}
      max={high}
      value={setting}
      on.pointerdown={press(event)}
      on.pointerup={if @swipe.lift() is some(to) { turn(to) }}
      on.input={slide(
        value.clamp(low, high),
        event_of(event.handle)?.target?.as<HTMLInputElement>(),
      )}
      on.pointercancel={@swipe.cancel()}
    />
    <button
      class="icon ghost"
      aria-label="{label}: one step up"
      on.click={turn(min(setting + 1, high))}
    >
      <Icon name={icons.plus}/>
    </button>
  </div>
}
