// A tree's leaves, which are only for show. They're never green, so that the snakes stand out.
import browser
import random
import ../rules/perch { Perch }
import ../rules/plane { Point, heading, point }
import ./brush { Pen }

table Tint | shade: Str | leaf: Str | glint: Str {
  blossom  | "#eeb4c3"  | "#f8cdd5" | "#fee9e8"
  straw    | "#e6c065"  | "#f3d783" | "#fbeab0"
  rust     | "#d9835a"  | "#eb9f66" | "#f7c185"
}

table tint_of(perch: Perch) -> Tint {
  :apple  => :blossom
  :willow => :straw
  :oak    => :rust
}

// Clumps of leaves, scattered over a disc of radius 1.
data Clump { at: Point, radius: F64 }

const clumps = scatter_clumps()

fn scatter_clumps() -> List<Clump> {
  var rng = random.new(7)
  List.filled_by(64, i => {
    at = heading(F64(i) * 2.4) * ((F64(i) + 0.5) / 64.0).sqrt()
    Clump { at, radius: 26.0 + 20.0 * rng.float() }
  })
}

pub fn draw_crown(pen: Pen, perch: Perch, seconds: F64) {
  if perch == :willow { draw_strands(pen, tint_of(perch), seconds) }
  draw_clumps(pen, tint_of(perch), seconds)
}

pub fn draw_falling_leaves(pen: Pen, perch: Perch, seconds: F64) {
  for i in 0..14 { draw_falling_leaf(pen, tint_of(perch), i, seconds) }
}

fn draw_clumps(pen: Pen, tint: Tint, seconds: F64) {
  for layer, color in [tint.shade, tint.leaf, tint.glint] {
    for i, clump in clumps {
      if i % (layer + 1) != 0 { continue }
      sway = point((seconds * 0.8 + F64(i)).sin() * 1.5, 0.0)
      center = point(645.0, 440.0) + clump.at.times(point(195.0, 115.0)) + sway
      lift = point(-5.0, 8.0) * F64(layer)
      brush.disc(pen, center + lift, clump.radius * (1.0 - 0.22 * F64(layer)), color)
    }
  }
}

// A willow's leaves hang in strands.
fn draw_strands(pen: Pen, tint: Tint, seconds: F64) {
  for i in 0..32 {
    top = point(452.0 + F64(i) * 12.6, 430.0)
    sway = (seconds * 0.8 + F64(i) * 0.3).sin()
    for leaf in 0..11 + i * 7 % 6 {
      at = top + point(sway * F64(leaf) * 0.4, F64(leaf) * -15.0)
      color = if i % 2 == 0 { tint.shade } else { tint.leaf }
      brush.oval(pen, at, point(3.6, 9.0), color, tilt: if leaf % 2 == 0 { 0.35 } else { -0.35 })
    }
  }
}

// Each leaf drifts from the crown to the lawn, shrinks away, and starts again.
fn draw_falling_leaf(pen: Pen, tint: Tint, number: Int, seconds: F64) {
  fallen = (seconds / (13.0 + F64(number % 5)) + F64(number) * 0.38).floor_mod(1.0)
  flutter = (seconds * 1.7 + F64(number)).sin()
  at = point(
    500.0 + F64(number * 97 % 330) - fallen * 90.0 + flutter * 12.0,
    400.0 - fallen * 390.0,
  )
  size = min(1.0, 20.0 * fallen * (1.0 - fallen))
  brush.oval(pen, at, point(4.2, 2.2) * size, tint.shade, tilt: flutter)
}
