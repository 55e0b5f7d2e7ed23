// What happens where a bead touches bark or grass. Each function pushes the beads out,
// and returns the lift: how much mass it raised, times how far.
import ../rules/perch { Branch }
import ../rules/plane { Point, point }
import ./rope { Rope, masses, radii }

// Coefficients of friction.
const bark_grip = 0.48
const grass_grip = 0.9

pub fn meet_branch(edit rope: Rope, branch: Branch) -> F64 {
  var lift = 0.0
  for i, edit bead in rope.beads {
    offset = bead.at - branch.center
    reach = branch.radius + radii[i]
    if offset.length_squared() >= reach * reach { continue }
    depth = reach - offset.length()
    push = push_out(offset.normalize_or_zero(), depth, bead.at - bead.was, bark_grip)
    bead.at += push
    lift += push.y * masses[i]
  }

  lift
}

pub fn meet_lawn(edit rope: Rope) -> F64 {
  var lift = 0.0
  for i, edit bead in rope.beads {
    if bead.at.y >= radii[i] { continue }
    push = push_out(point(0.0, 1.0), radii[i] - bead.at.y, bead.at - bead.was, grass_grip)
    bead.at += push
    lift += push.y * masses[i]
  }

  lift
}

// The push that undoes an overlap of `depth`, along with as much of this step's sliding as friction
// can stop.
pub fn push_out(normal: Point, depth: F64, motion: Point, grip: F64) -> Point {
  along = normal.perpendicular()
  normal * depth - along * motion.dot(along).clamp(-grip * depth, grip * depth)
}
