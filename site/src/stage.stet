// The canvas that the griddle is drawn on.
import browser
import ./game
import ./paint/brush { Pen }
import ./paint/scene

pub view Stage() {
  <canvas role="img" aria-label="The griddle" on.mount={await animate(element)}></canvas>
}

fn animate(canvas: HTMLCanvasElement) {
  pen = canvas.get_context("2d") else return
  loop {
    now = await Window.next_frame()
    prepare(canvas, pen)
    scene.draw(pen, game.round.griddle, game.shot, now / 1000.0)
  }
}

// Gives the canvas a pixel for each of the screen's, wipes it, and has the pen use the griddle's
// units.
fn prepare(canvas: HTMLCanvasElement, pen: Pen) {
  scale = F64(canvas.client_width) * window.device_pixel_ratio / scene.width
  width = (scene.width * scale).round().to_int_clamped(1, 8000)
  if canvas.width != width {
    canvas.width = width
    canvas.height = (scene.height * scale).round().to_int_clamped(1, 8000)
  }

  pen.set_transform(scale, 0, 0, scale, scene.margin * scale, scene.margin * scale)
  pen.clear_rect(-scene.margin, -scene.margin, scene.width, scene.height)
}
