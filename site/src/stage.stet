// The canvas, and the loop that draws on it.
import browser
import ./art/brush { Pen }
import ./art/camera { Shot, whole_garden }
import ./art/director
import ./art/scene { Aiming }
import ./drag
import ./play
import ./rivals_turn
import ./rules/plane { Point, point }

// Tags are placed for the largest that they get on this screen, so they stay put as the camera
// zooms.
var largest_label_scale = 1.0
live tags = scene.tags_of(play.game, @largest_label_scale)

pub view Stage() {
  <canvas
    role="img"
    aria-label="{play.perch.title}, with branches worth {worths()}"
    on.mount={await animate(element)}
    on.pointerdown={drag.begin(event)}
    on.pointermove={drag.follow(event)}
    on.pointerup={drag.release(event)}
    on.pointercancel={drag.cancel()}
    on.wheel={drag.turn_wheel(event)}
  ></canvas>
  <drag.Band/>
}

fn worths() -> Text {
  play.game.yard.branches.map(branch => "{branch.worth}").join(", ")
}

fn animate(canvas: HTMLCanvasElement) {
  pen = canvas.get_context("2d") else return
  var shot = whole_garden, seconds_at_rest = F64.infinity()
  var last_frame = await Window.next_frame()
  loop {
    now = await Window.next_frame()

    // A hidden tab gets no frames, so a long gap counts as a short one.
    seconds = min(now - last_frame, 100.0) / 1000.0
    last_frame = now
    seconds_at_rest = if play.phase == :moving { 0.0 } else { seconds_at_rest + seconds }
    play.advance(seconds)

    is_calm = Window.matches_media("(prefers-reduced-motion: reduce)")
    shot =
      shot.eased_toward(if is_calm { whole_garden } else { wanted_shot(seconds_at_rest) }, seconds)
    breeze_seconds = if is_calm { 0.0 } else { now / 1000.0 }
    screen = prepare(canvas, pen)
    @largest_label_scale = whole_garden.fitted_to(screen).label_scale()
    scene.draw(pen, shot.fitted_to(screen), play.game, @tags, aiming(), breeze_seconds)
  }
}

// The camera lingers on a snake that has come to rest, unless the player wants to get on.
fn wanted_shot(seconds_at_rest: F64) -> Shot {
  is_lingering = seconds_at_rest < 1.2 and not drag.is_dragging
  if play.phase == :moving or is_lingering {
    director.shot_of_latest_toss(play.game.yard)
  } else {
    whole_garden
  }
}

fn aiming() -> Aiming? {
  if play.is_rivals_turn { return Aiming { aim: rivals_turn.aim, trail: none } }
  if play.is_players_turn { Aiming { aim: play.aim, trail: play.trail } } else { none }
}

// Gives the canvas a pixel for each of the screen's, and has the pen count in CSS pixels. Returns
// the canvas's size in those.
fn prepare(canvas: HTMLCanvasElement, pen: Pen) -> Point {
  size = point(F64(max(canvas.client_width, 1)), F64(max(canvas.client_height, 1)))
  density = min(window.device_pixel_ratio, 2.0)
  width = (size.x * density).to_int_clamped(1, 8192)
  height = (size.y * density).to_int_clamped(1, 8192)
  if canvas.width != width { canvas.width = width }
  if canvas.height != height { canvas.height = height }
  pen.set_transform(F64(width) / size.x, 0, 0, F64(height) / size.y, 0, 0)
  size
}
