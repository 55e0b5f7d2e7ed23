// The perch. Its trunk and leaves stand behind the plane of play, and each bough ends in a rung
// that comes through that plane toward the viewer.
import browser
import ../rules/perch { Branch, Perch }
import ../rules/plane { Point, between, point }
import ./brush { Pen }
import ./depth { nearer }
import ./foliage

// How far a rung runs on each side of the plane of play.
const rung_reach = 29.0

pub const sign_radius = 14.0

const bark = "#a3846d"
const bark_shade = "#917260"

data Curve { from: Point, past: Point, to: Point }

fn Curve.at(self, share: F64) -> Point {
  between(between(@from, @past, share), between(@past, @to, share), share)
}

const trunk_height = 540.0

table trunk_of(perch: Perch) -> Curve {
  :apple  => trunk_through(640.0, 625.0, 705.0)
  :willow => trunk_through(800.0, 790.0, 640.0)
  :oak    => trunk_through(715.0, 750.0, 690.0)
}

fn trunk_through(foot: F64, knee: F64, top: F64) -> Curve {
  Curve { from: point(foot, 14.0), past: point(knee, 280.0), to: point(top, trunk_height) }
}

pub fn draw_behind(pen: Pen, perch: Perch, branches: [Branch], seconds: F64) {
  trunk = trunk_of(perch)
  brush.oval(pen, trunk.from - point(20.0, 0.0), point(170.0, 13.0), "#3d521c26")
  foliage.draw_crown(pen, perch, seconds)
  for branch in branches { draw_limb(pen, bough_of(trunk, branch), 11.0, branch.radius) }

  for side in [-1.0, 1.0] { draw_root_and_twig(pen, trunk, side) }
  draw_limb(pen, trunk, 23.0, 2.5)
  foliage.draw_falling_leaves(pen, perch, seconds)
}

// Where a bough turns into its rung.
fn elbow_of(branch: Branch) -> Point { branch.center - nearer * rung_reach }

fn bough_of(trunk: Curve, branch: Branch) -> Curve {
  elbow = elbow_of(branch)
  fork = trunk.at((elbow.y - 130.0) / trunk_height)

  // A bough to the right of the trunk has to swing out past its rung, and come back to it.
  past = if elbow.x < fork.x + 10.0 {
    point((elbow.x + fork.x) / 2.0 + 25.0, elbow.y + 20.0)
  } else {
    point(elbow.x + 45.0, elbow.y - 30.0)
  }

  Curve { from: fork, past, to: elbow }
}

fn draw_root_and_twig(pen: Pen, trunk: Curve, side: F64) {
  foot = trunk.from
  root = Curve {
    from: trunk.at(0.12),
    past: foot + point(side * 10.0, 5.0),
    to: foot + point(side * 48.0, -3.0),
  }

  draw_limb(pen, root, 16.0, 2.0)

  fork = trunk.at(0.8 + side * 0.04)
  twig = Curve {
    from: fork,
    past: fork + point(side * 25.0, 50.0),
    to: fork + point(side * 70.0, 85.0),
  }

  draw_limb(pen, twig, 5.0, 1.2)
}

// A tapering limb, which is lit from the left.
fn draw_limb(pen: Pen, curve: Curve, first_radius: F64, last_radius: F64) {
  var left = List<Point>(), middle = List<Point>(), right = List<Point>()
  for i in 0..=20 {
    share = F64(i) / 20.0
    at = curve.at(share)
    radius = first_radius + (last_radius - first_radius) * share
    edge = (curve.at(share + 0.01) - at).normalize_or_zero().perpendicular() * radius
    left.push(at + edge)
    middle.push(at - edge * 0.4)
    right.push(at - edge)
  }

  brush.disc(pen, curve.to, last_radius, bark)
  brush.polygon(pen, left + right.reversed(), bark)
  brush.polygon(pen, middle + right.reversed(), bark_shade)
}

pub fn sign_center(branch: Branch, scale: F64) -> Point {
  elbow_of(branch) + point(7.0, 10.0 + sign_radius * scale)
}

pub fn draw_sign(pen: Pen, branch: Branch, scale: F64) {
  center = sign_center(branch, scale)
  brush.line(pen, [elbow_of(branch), center], 2.5, "#5b3a24")
  brush.disc(pen, center, sign_radius * scale, "#5b3a24")
  brush.disc(pen, center, 12.0 * scale, "#fff6df")
  brush.write(pen, "{branch.worth}", center, 16.0 * scale, "#4a2c18")
}

pub fn draw_rung(pen: Pen, branch: Branch) {
  (back, front) = (branch.center - nearer * rung_reach, branch.center + nearer * rung_reach)
  brush.line(pen, [back, front], branch.radius * 2.0 + 1.6, "#3f2616")
  brush.line(pen, [back, front], branch.radius * 2.0, "#74492b")
  shine = point(0.0, branch.radius * 0.45)
  brush.line(pen, [back + shine, front + shine], branch.radius * 0.5, "#96643c")

  // The sawn end shows its rings.
  brush.disc(pen, front, branch.radius, "#f3d6a0")
  brush.disc(pen, front, branch.radius * 0.62, "#d9ab6b")
  brush.disc(pen, front, branch.radius * 0.4, "#f3d6a0")
}
