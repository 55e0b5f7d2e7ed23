// The drag that aims a toss, from the press to the release.
import ./physics/aim { Aim }
import ./play
import ./pull { pulled }
import ./rules/plane { Point, point }

// The points are in pixels on the canvas.
data Drag { pointer: Int, from: Point, to: Point, aim_before: Aim, is_taut: Bool = false }

var current: Drag? = none
var wheel_pixels = 0.0

pub live is_dragging = @current is not none

// A second finger is ignored.
pub fn begin(event: PointerEvent) {
  if event.button != 0 or @current is not none { return }
  at = point(event.x, event.y)
  @current = Drag { pointer: event.id, from: at, to: at, aim_before: play.aim }
}

pub fn follow(event: PointerEvent) {
  drag = @current else return
  if event.id != drag.pointer { return }
  to = point(event.x, event.y)
  aim = pulled(play.aim, to - drag.from, min(260.0, event.width / 2.0))
  play.set_aim(aim else Aim { ..drag.aim_before, tumble: play.aim.tumble })
  @current = Drag { ..drag, to, is_taut: aim is not none }
}

pub fn release(event: PointerEvent) {
  drag = @current else return
  if event.id != drag.pointer { return }
  @current = none
  if drag.is_taut { play.toss() }
}

// Puts the aim back as it was.
pub fn cancel() {
  drag = @current else return
  play.set_aim(drag.aim_before)
  @current = none
}

// A mouse's wheel moves the tumble a step for each notch, and a trackpad for each few pixels.
pub fn turn_wheel(event: PointerEvent) {
  if event.ctrl { return }
  event.prevent_default()
  @wheel_pixels += event.dy
  if @wheel_pixels.abs() < 40.0 { return }
  play.nudge_aim(tumble: if @wheel_pixels < 0.0 { 1 } else { -1 })
  @wheel_pixels = 0.0
}

// A button that's let go in another window is never reported.
task cancel_on_leaving {
  loop {
    await Window.wait_for(["blur"])
    cancel()
  }
}

pub view Band() {
  drag = @current else return

  <svg class="band" class.taut={drag.is_taut} aria-hidden="true">
    <circle cx={drag.from.x} cy={drag.from.y} r="16"/>
    <line x1={drag.from.x} y1={drag.from.y} x2={drag.to.x} y2={drag.to.y}/>
    <circle class="grip" cx={drag.to.x} cy={drag.to.y} r="6"/>
  </svg>
}
