// The canvas, and the loop that draws on it.
import browser
import ./art/scene
import ./camera
import ./game { Game }
import ./plane { Point, point }

pub view Stage() {
  <canvas role="img" aria-label="The garden" on.mount={await animate(element)}></canvas>
}

fn animate(canvas: HTMLCanvasElement) {
  pen = canvas.get_context("2d") else return
  game = Game(true)
  loop {
    now = await Window.next_frame()
    scene.draw(pen, camera.whole_garden.fitted_to(fit_pixels(canvas)), game, now / 1000.0)
  }
}

// Gives the canvas a pixel for each of the screen's, and returns how many it has.
fn fit_pixels(canvas: HTMLCanvasElement) -> Point {
  density = min(window.device_pixel_ratio, 2.0)
  width = (F64(canvas.client_width) * density).to_int_clamped(1, 8192)
  height = (F64(canvas.client_height) * density).to_int_clamped(1, 8192)
  if canvas.width != width { canvas.width = width }
  if canvas.height != height { canvas.height = height }
  point(F64(width), F64(height))
}
