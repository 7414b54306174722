import browser
import icons { Icon }
import ./input/holds
import ./rules/vector { Vector }

// In pixels. By this distance, the browser has made up its own mind about scrolling.
const tap_reach = 16.0

// The browser sets a slider as soon as a finger lands on it, before anyone knows whether the finger
// is there to scroll. That setting is held back, and used if it turns out to be a tap.
type Finger = landed(at: Vector, held: Int?) | turning | ignored

fn spot_of(event: PointerEvent) -> Vector { Vector { x: event.client_x, y: event.client_y } }

// A slider for large moves, between two buttons for the smallest ones. `reading` is its value in
// words.
pub view Dial(label: Str, reading: Str, setting: Int, low: Int, high: Int, on.turn: Int) {
  live name = label.replace(" ", "-")

  var finger: Finger? = none

  // On a phone, part of it may be under the chart or Launch.
  fn turn(to: Int) {
    on.turn(to)
    Window.scroll_into_view("dial-{@name}")
  }

  fn press(event: PointerEvent) {
    holds.hold_pointer(event)
    @finger = if event.touch or event.pen { :landed(spot_of(event), none) } else { none }
  }

  // No pointerdown comes for a finger that joins a scroll, or for an ignored half of a double tap.
  // A touch that stops a gliding page isn't cancelable. Nor is one that lands where nothing
  // listens, so the whole dial does, for a tap that's just off the slider.
  fn touch(event: Event?) {
    if @finger is none or event?.cancelable == false { @finger = :ignored }
  }

  fn move(event: PointerEvent) {
    some(:landed(at, _)) = @finger else return
    way = spot_of(event) - at
    if way.length() < tap_reach { return }
    @finger = if way.x.abs() > way.y.abs() { :turning } else { :ignored }
  }

  fn slide(to: Int, slider: HTMLInputElement?) {
    if @finger is none | some(:turning) { return turn(to) }
    if @finger is some(:landed(at, _)) { @finger = :landed(at, to) }
    if slider is some(it) { it.value = "{setting}" }
  }

  fn lift() {
    if @finger.take() is some(:landed(_, some(to))) { turn(to) }
  }

  <div
    id="dial-{@name}"
    class="dial"
    role="group"
    aria-label="{label} controls"
    on.keydown={holds.hold_key(event)}
    on.pointermove={move(event)}
    on.touchstart={touch(event_of(event.handle))}
    on.touchend={@finger = none}
    on.touchcancel={@finger = none}
  >
    <span class="dial-label">{label}</span>
    <span class="reading">{reading}</span>
    <button
      class="icon ghost"
      aria-label="{label}: one step down"
      on.click={turn(max(setting - 1, low))}
    >
      <Icon name={icons.minus}/>
    </button>
    <input
      type="range"
      aria-label={label}
      aria-valuetext={reading}
      min={low}
      max={high}
      value={setting}
      on.pointerdown={press(event)}
      on.pointerup={lift()}
      on.input={slide(
        value.clamp(low, high),
        event_of(event.handle)?.target?.as<HTMLInputElement>(),
      )}
      on.pointercancel={if @finger is not none { @finger = :ignored }}
    />
    <button
      class="icon ghost"
      aria-label="{label}: one step up"
      on.click={turn(min(setting + 1, high))}
    >
      <Icon name={icons.plus}/>
    </button>
  </div>
}
