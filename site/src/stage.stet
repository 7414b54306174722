// The canvas.
import browser
import ./art/camera { overview }
import ./art/chart { Scene, draw_chart }
import ./art/pen { sharp_pen }
import ./game

fn paint(canvas: HTMLCanvasElement) {
  camera = overview(F64(canvas.client_width), F64(canvas.client_height))
  pen = sharp_pen(canvas, camera.size) else return
  draw_chart(pen, Scene { trip: game.trip, tickets: game.tickets, camera, time: game.time })
}

fn keep_painting(canvas: HTMLCanvasElement) {
  loop {
    paint(canvas)
    _ = await Window.next_frame()
  }
}

pub view Stage() {
  <div class="stage">
    <canvas
      id="chart"
      role="img"
      aria-label="A chart of the planets and the ship's route"
      on.mount={await keep_painting(element)}
    ></canvas>
  </div>
}
