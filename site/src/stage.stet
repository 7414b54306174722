// The canvas, which is painted again whenever its scene changes.
import browser
import ./art/camera { overview }
import ./art/chart { draw_chart }
import ./art/pen { sharp_pen }
import ./art/scene { Scene }
import ./game
import ./hand
import ./rules/vector { Vector }

var size = Vector { x: 1.0, y: 1.0 }

live scene = Scene {
  trip: game.trip,
  stops: game.stops,
  tickets: game.tickets,
  camera: overview(@size.x, @size.y),
  time: game.time,
  held: hand.week,
}

fn measure(canvas: HTMLCanvasElement) {
  @size = Vector { x: F64(canvas.client_width), y: F64(canvas.client_height) }
}

fn watch_size(canvas: HTMLCanvasElement) {
  measure(canvas)
  ResizeObserver(_ => measure(canvas)).observe(canvas)
}

pub view Stage() {
  task paint {
    restart on @scene

    await next_draw()
    canvas = document.element("canvas#chart")
    pen = sharp_pen(canvas, @size) else return
    draw_chart(pen, @scene)
  }

  <div class="stage">
    <canvas
      id="chart"
      role="img"
      aria-label="A chart of the planets and the ship's route"
      class.grabbable={hand.week is not none}
      class.grabbed={hand.is_dragging}
      on.pointerdown={hand.press(event, @scene.camera)}
      on.pointermove={hand.move(event, @scene.camera)}
      on.pointerup={hand.lift(event)}
      on.pointercancel={hand.cancel()}
      on.pointerleave={hand.leave()}
      on.mount={watch_size(element)}
    ></canvas>
  </div>
}
