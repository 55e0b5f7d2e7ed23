// The physics is flat, so a snake's coils all lie in one place. This spreads them out along the
// branch for the picture, as real coils would lie.
import ../physics/rope { head }
import ../physics/snake { Snake }
import ../rules/body { Body, bead_count, is_unstretched }
import ../rules/coils { turns_along }
import ../rules/perch { Branch }
import ../rules/plane { Point, distance, point }

// How far along its branch a snake goes in one turn.
const pitch = 10.0

// Where something is drawn if it's one unit nearer to the viewer.
pub const nearer = point(-0.95, -0.31)

// A branch is seen from an angle, so a coil on it looks this much narrower than a circle.
const foreshortening = 0.45

// The picture may make a link this long, which is just short of what a Body allows.
const longest_link_seen = 5.14

// Where each snake's beads are drawn.
pub fn poses_seen(snakes: [Snake], branches: [Branch]) -> List<List<Point>> {
  claim result.size == snakes.size
  claim every pose in result { is_unstretched(pose) }

  all = depths(snakes, branches)
  List.filled_by(snakes.size, i => pose_seen(snakes[i].body, all[i]))
}

// Depths that would stretch the picture are refused, and the snake is drawn flat.
fn pose_seen(body: Body, along: [F64]) -> List<Point> {
  claim is_unstretched(result)

  pose = List.filled_by(bead_count, i => body.beads[i] + nearer * along[i])
  if is_unstretched(pose) { pose } else { body.beads }
}

// For each snake, how much nearer to the viewer each bead is than the plane of play.
fn depths(snakes: [Snake], branches: [Branch]) -> List<List<F64>> {
  var all = snakes.map(snake => depths_of(snake.body.beads, branches))
  for i, snake in snakes {
    prey = snake.bite else continue

    // A snake that has bitten another leans over to reach it.
    gap = all[prey.snake][prey.bead] - all[i][head]
    for bead, edit depth in all[i] { depth += gap * max(0.0, 1.0 - F64(bead) / 20.0) }
    all[i] = without_stretching(snake.body.beads, all[i])
  }

  // Its prey may have leaned away since, as when two have bitten each other. Closing one bite can
  // open the next, but beads only ever go back, so a pass for each snake closes them all.
  for _ in snakes {
    for i, snake in snakes {
      prey = snake.bite else continue
      depth = min(all[i][head], all[prey.snake][prey.bead])
      draw_back(edit all[i], snake.body.beads, head, depth)
      draw_back(edit all[prey.snake], snakes[prey.snake].body.beads, prey.bead, depth)
    }
  }

  all
}

// Takes one bead back to `depth`, and the others only as far as their links drag them.
fn draw_back(edit along: [F64], beads: [Point], bead: Size, depth: F64) {
  along[bead] = depth
  for i in bead + 1..beads.size {
    along[i] = along[i - 1] + slope_that_fits(beads[i] - beads[i - 1], along[i] - along[i - 1])
  }

  for i in reverse 0..bead {
    along[i] = along[i + 1] + slope_that_fits(beads[i] - beads[i + 1], along[i] - along[i + 1])
  }
}

fn depths_of(beads: [Point], branches: [Branch]) -> List<F64> {
  var along = List.filled(beads.size, 0.0)
  for branch in branches {
    turns = turns_along(beads, branch.center)
    var gone = 0.0
    for i, bead in beads {
      weight = closeness(bead, branch)
      if i > 0 { gone += (turns[i] - turns[i - 1]) * weight * pitch }
      along[i] += gone - foreshortening * (bead - branch.center).dot(nearer) * weight
    }
  }

  along = without_stretching(beads, along)
  middle = ((along.min() else 0.0) + (along.max() else 0.0)) / 2.0
  along.map(depth => depth - middle)
}

// Keeps the head's depth, and as much of each link's slope as it has room for.
fn without_stretching(beads: [Point], wanted: [F64]) -> List<F64> {
  var along: List<F64> = wanted
  for i in 1..beads.size {
    along[i] = along[i - 1] + slope_that_fits(beads[i] - beads[i - 1], wanted[i] - wanted[i - 1])
  }

  along
}

// A slope only changes the part of a link that's seen along the branch.
fn slope_that_fits(link: Point, wanted: F64) -> F64 {
  axis = nearer.normalize_or_zero()
  (along, across) = (link.dot(axis), link.cross(axis))
  room = max(longest_link_seen * longest_link_seen - across * across, along * along).sqrt()
  ((along + wanted * nearer.length()).clamp(-room, room) - along) / nearer.length()
}

// This falls from 1 beside the branch to 0 further off, so that a snake isn't bent by flying past.
fn closeness(bead: Point, branch: Branch) -> F64 {
  ((31.0 - distance(bead, branch.center)) / 20.0).clamp(0.0, 1.0)
}
