// Shows how a toss will begin: its arc as dots, and its tumble as ghosts of the snake. The guide
// stops short of the tree, and the rest is for the player to judge.
import browser
import ../physics/aim { Aim }
import ../physics/rope { head, tail }
import ../rules/scorecard { Side }
import ./brush { Pen }
import ./snake_art { Figure }

const furthest_x = 430.0
const dot_seconds = 0.025
const dots_per_ghost = 8

pub fn draw(pen: Pen, aim: Aim, side: Side) {
  for i in 1..100 {
    seconds = F64(i) * dot_seconds
    center = aim.center_after(seconds)
    if center.x > furthest_x or center.y < 0.0 { break }
    if i % dots_per_ghost == 0 {
      draw_ghost(pen, Figure { beads: aim.pose_after(seconds), side })
    }

    brush.disc(pen, center, 3.4, "#1f3d2a")
    brush.disc(pen, center, 2.2, "#ffffff")
  }
}

fn draw_ghost(pen: Pen, ghost: Figure) {
  pen.global_alpha = 0.28
  brush.line(pen, [ghost.beads[head + 1], ghost.beads[tail - 1]], 5.5, snake_art.green)
  ghost.draw(pen, bead => bead == head or bead == tail)
  pen.global_alpha = 1
}

// The whole arc of a side's last toss, to correct the next one by.
pub fn draw_trail(pen: Pen, aim: Aim) {
  arc = List.filled_by(130, i => aim.center_after(F64(i) * dot_seconds)).filter(at => at.y > 0.0)
  pen.set_line_dash([1.0, 7.0])
  brush.line(pen, arc, 2.0, "#1f3d2a60")
  pen.set_line_dash(List<F64>())
}
