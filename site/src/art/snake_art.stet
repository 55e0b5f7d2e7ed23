// A green rubber snake, with bands in its side's color.
import browser
import ../physics/rope { head, tail }
import ../rules/plane { Point, between, point }
import ../rules/scorecard { Side }
import ./brush { Pen }

const outline = "#123f22"
pub const green = "#2fa845"
const sheen = "#9be67d"

pub table color_of(side: Side) -> Str {
  :gold  => "#ffc928"
  :berry => "#dd2f7f"
}

// A snake as it's seen. `prey` is where its jaws are fastened, and `shaded` marks the beads that
// are behind a rung.
pub data Figure { beads: List<Point>, side: Side, prey: Point? = none, shaded: List<Bool> = [] }

// Draws the parts of the snake whose beads are chosen.
pub fn Figure.draw(self, pen: Pen, is_chosen: fn(Int) -> Bool) {
  for i in reverse head + 1..tail {
    if is_chosen(i) { @draw_segment(pen, i) }
  }

  if is_chosen(tail) { @draw_rattle(pen) }
  if is_chosen(head) { @draw_head(pen) }
}

// A segment curves past its bead, from the middle of one link to the middle of the next.
fn Figure.draw_segment(self, pen: Pen, i: Int) {
  at = @beads[i]
  (from, to) = (between(at, @beads[i + 1], 0.5), between(at, @beads[i - 1], 0.5))
  width = min(5.8, 3.2 + F64(tail - i) * 0.22)
  pen.begin_path()
  pen.move_to(from.x, from.y)
  pen.quadratic_curve_to(at.x, at.y, to.x, to.y)
  brush.stroke(pen, width + 1.6, outline, cap: :butt)
  brush.stroke(pen, width, if i % 5 == 3 { color_of(@side) } else { green })
  if @shaded.get(i) == true {
    brush.stroke(pen, width, "#0b2e1890")
  } else if i % 5 != 3 {
    brush.disc(pen, between(at, to, 0.3) + point(-0.5, 0.6), width * 0.15, sheen)
  }
}

fn Figure.draw_rattle(self, pen: Pen) {
  for (share, radius) in [(0.6, 2.8), (-0.1, 3.6)] {
    center = between(@beads[tail], @beads[tail - 1], share)
    brush.disc(pen, center, radius + 0.8, outline)
    brush.disc(pen, center, radius, color_of(@side))
  }
}

fn Figure.draw_head(self, pen: Pen) {
  at = @beads[head]
  facing = if @prey is some(prey) { prey - at } else { at - @beads[head + 1] }
  pen.save()
  pen.translate(at.x, at.y)
  pen.rotate(facing.y.atan2(facing.x))
  if @prey is none { draw_tongue(pen) }
  draw_skull(pen)
  for side in [-1.0, 1.0] {
    brush.disc(pen, point(0.6, 3.9 * side), 2.9, outline)
    brush.disc(pen, point(0.6, 3.9 * side), 2.3, "#fffdf0")
    brush.disc(pen, point(1.3, 3.7 * side), 1.2, "#101810")
  }

  pen.restore()
}

// These two are drawn about the head's center, facing along x.
fn draw_skull(pen: Pen) {
  pen.begin_path()
  pen.move_to(5, 0)
  pen.line_to(10, 2.2)
  pen.bezier_curve_to(5, 8, -6.5, 7.5, -6.5, 0)
  pen.bezier_curve_to(-6.5, -7.5, 5, -8, 10, -2.2)
  pen.close_path()
  brush.stroke(pen, 1.6, outline)
  pen.fill_style = green
  pen.fill()
}

fn draw_tongue(pen: Pen) {
  fork = point(13.0, 0.0)
  brush.line(
    pen,
    [point(4.0, 0.0), fork, point(16.0, 2.0), fork, point(16.0, -2.0)],
    1.1,
    "#d92b32",
  )
}
