// The child who tosses the snakes, in the shirt of the side whose turn it is.
import browser
import ../physics/aim { hand }
import ../rules/plane { Point, between, point }
import ../rules/scorecard { Side }
import ./brush { Pen }
import ./snake_art { color_of }

const shoulder = point(-24.0, 166.0)
const face = point(-26.0, 202.0)

table skin_of(side: Side) -> Str {
  :gold  => "#e9b48a"
  :berry => "#a86d48"
}

// `swing` goes from 0, when the arm holds a snake up, to 1, when it has dropped after the toss.
pub fn draw(pen: Pen, side: Side, swing: F64) {
  brush.oval(pen, point(-22.0, -1.0), point(46.0, 6.0), "#3d521c30")
  skin = skin_of(side)
  brush.line(
    pen,
    [shoulder - point(12.0, 0.0), point(-56.0, 138.0), point(-46.0, 112.0)],
    10.0,
    skin,
  )
  draw_leg(pen, point(-36.0, 100.0), point(-42.0, 52.0), point(-54.0, 8.0), skin)
  draw_leg(pen, point(-22.0, 100.0), point(-8.0, 54.0), point(-8.0, 8.0), skin)
  brush.line(pen, [point(-28.0, 160.0), face], 12.0, skin)
  brush.line(pen, [point(-28.0, 158.0), point(-29.0, 118.0)], 40.0, color_of(side))
  brush.line(pen, [point(-45.0, 131.0), point(-12.0, 131.0)], 5.0, "#ffffffa0")
  draw_head(pen, side)
  draw_throwing_arm(pen, side, swing)
}

fn draw_leg(pen: Pen, hip: Point, knee: Point, ankle: Point, skin: Str) {
  brush.line(pen, [hip, knee, ankle], 12.0, skin)
  brush.line(pen, [hip, between(hip, knee, 0.6)], 22.0, "#35577d")
  brush.line(pen, [between(knee, ankle, 0.7), ankle], 13.0, "#fffaf0")
  brush.line(pen, [ankle + point(-1.0, -3.0), ankle + point(14.0, -3.0)], 12.0, "#b8402f")
}

fn draw_head(pen: Pen, side: Side) {
  brush.disc(pen, face + point(-4.0, 2.0), 21.0, "#40291c")
  if side == :berry { brush.disc(pen, face + point(-27.0, -7.0), 10.0, "#40291c") }
  brush.disc(pen, face + point(2.0, -1.0), 18.0, skin_of(side))
  brush.disc(pen, face + point(20.0, -2.0), 3.2, skin_of(side))
  brush.disc(pen, face + point(11.0, 3.0), 2.1, "#2a1a12")
  brush.disc(pen, face + point(3.0, -6.0), 4.0, "#e5604c50")
  brush.line(
    pen,
    [face + point(9.0, -9.0), face + point(12.0, -11.0), face + point(16.0, -10.0)],
    1.4,
    "#6b2d20",
  )

  // A straw hat.
  brush.oval(pen, face + point(-5.0, 21.0), point(18.0, 13.0), "#f1d488", tilt: 0.2)
  brush.line(pen, [face + point(-20.0, 15.0), face + point(11.0, 21.0)], 4.5, color_of(side))
  brush.line(pen, [face + point(-34.0, 8.0), face + point(26.0, 20.0)], 4.5, "#e2bd66")
}

fn draw_throwing_arm(pen: Pen, side: Side, swing: F64) {
  eased = swing * swing * (3.0 - 2.0 * swing)
  elbow = between(point(18.0, 184.0), point(-10.0, 132.0), eased)
  wrist = between(hand + point(-2.0, -5.0), point(20.0, 116.0), eased)
  brush.line(pen, [shoulder, elbow, wrist], 10.0, skin_of(side))
  brush.line(pen, [shoulder, between(shoulder, elbow, 0.35)], 16.0, color_of(side))
  brush.disc(pen, wrist, 7.0, skin_of(side))
}
