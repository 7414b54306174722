// The canvas, which is painted again whenever its scene changes.
import browser
import ./art/camera { overview }
import ./art/chart { draw_chart }
import ./art/pen { sharp_pen }
import ./art/scene { Scene }
import ./caption { Caption }
import ./current
import ./game
import ./help { HelpButton }
import ./input/hand
import ./picker { Picker }
import ./rules/vector { Vector }
import ./sound { SoundButton }
import ./years { Years }

const fade_seconds = 0.7

var size = Vector { x: 1.0, y: 1.0 }
var prefers_stillness = Window.matches_media("(prefers-reduced-motion: reduce)")

// This goes steadily from 0 to 1 as the ship gets under way, and back when it's paused.
var fade = 0.0

live wanted_fade = if game.phase is :flying | :over { 1.0 } else { 0.0 }
live eased_fade = @fade * @fade * (3.0 - 2.0 * @fade)

live camera = overview(game.frame, @size).closing_on(
  current.trip.route.ship_at(game.time).position,
  if @prefers_stillness { 0.0 } else { @eased_fade },
)

live scene = Scene {
  trip: current.trip,
  stops: game.stops,
  tickets: game.tickets,
  camera: @camera,
  time: years.peek.map(week => F64(week)) else game.time,
  liveliness: if years.peek is none { @eased_fade } else { 1.0 },
  next_miss: game.next_miss,
  held: hand.week,
}

task follow_phase {
  run while @fade != @wanted_fade

  var last_frame = await Window.next_frame()
  loop {
    now = await Window.next_frame()
    step = (now - last_frame) / 1000.0 / fade_seconds
    last_frame = now
    @fade = @wanted_fade.clamp(@fade - step, @fade + step)
  }
}

fn measure(canvas: HTMLCanvasElement) {
  @size = Vector { x: F64(canvas.client_width), y: F64(canvas.client_height) }
}

fn watch_size(canvas: HTMLCanvasElement) {
  measure(canvas)
  ResizeObserver(_ => measure(canvas)).observe(canvas)
}

pub view Stage() {
  task paint {
    restart on @scene

    await next_draw()
    canvas = document.element("canvas#chart")
    pen = sharp_pen(canvas, @size) else return
    draw_chart(pen, @scene)
  }

  <div class="stage">
    <div class="toolbar"><Picker/><span class="end"><SoundButton/><HelpButton/></span></div>
    <div class="window">
      <canvas
        id="chart"
        role="img"
        aria-label="A chart of the planets and the ship's route"
        class.grabbable={hand.week is not none}
        class.grabbed={hand.is_dragging}
        on.pointerdown={hand.press(event, @camera)}
        on.pointermove={hand.move(event, @camera)}
        on.pointerup={hand.lift(event)}
        on.pointercancel={hand.cancel()}
        on.pointerleave={hand.leave()}
        on.mount={watch_size(element)}
      ></canvas>
    </div>
    <Caption/>
    <Years/>
  </div>
}
