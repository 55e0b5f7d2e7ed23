// The canvas, and the loop that draws on it.
import browser
import ./art/scene { Aiming }
import ./camera
import ./drag
import ./plane { Point, point }
import ./play

pub view Stage() {
  <canvas
    role="img"
    aria-label="The garden"
    on.mount={await animate(element)}
    on.pointerdown={drag.begin(event)}
    on.pointermove={drag.follow(event)}
    on.pointerup={drag.release(event)}
    on.pointercancel={drag.cancel()}
    on.wheel={drag.turn_wheel(event)}
  ></canvas>
  <drag.Band/>
}

fn animate(canvas: HTMLCanvasElement) {
  pen = canvas.get_context("2d") else return
  var last_frame = await Window.next_frame()
  loop {
    now = await Window.next_frame()

    // A hidden tab gets no frames, so a long gap counts as a short one.
    seconds = min(now - last_frame, 100.0) / 1000.0
    last_frame = now
    play.advance(seconds)
    aiming = if play.can_toss { Aiming { aim: play.aim, last_toss: play.last_toss } } else { none }
    scene.draw(
      pen,
      camera.whole_garden.fitted_to(fit_pixels(canvas)),
      play.game,
      aiming,
      now / 1000.0,
    )
  }
}

// Gives the canvas a pixel for each of the screen's, and returns how many it has.
fn fit_pixels(canvas: HTMLCanvasElement) -> Point {
  density = min(window.device_pixel_ratio, 2.0)
  width = (F64(canvas.client_width) * density).to_int_clamped(1, 8192)
  height = (F64(canvas.client_height) * density).to_int_clamped(1, 8192)
  if canvas.width != width { canvas.width = width }
  if canvas.height != height { canvas.height = height }
  point(F64(width), F64(height))
}
