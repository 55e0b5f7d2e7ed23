// The physics is flat, so a snake's coils all lie in one place. This spreads them out along the
// branch for the picture, as real coils would lie.
import ../physics/rope { head }
import ../physics/snake { Snake }
import ../rules/coils { turns_along }
import ../rules/perch { Branch }
import ../rules/plane { Point, distance, point }

// How far along its branch a snake goes in one turn.
const pitch = 10.0

// Where something is drawn if it's one unit nearer to the viewer.
pub const nearer = point(-0.95, -0.31)

// A branch is seen from an angle, so a coil on it looks this much narrower than a circle.
const foreshortening = 0.45

// For each snake, how much nearer to the viewer each bead is than the plane of play.
pub fn depths(snakes: [Snake], branches: [Branch]) -> List<List<F64>> {
  var all = snakes.map(snake => depths_of(snake.body.beads, branches))
  for i, snake in snakes {
    prey = snake.bite else continue

    // A snake that has bitten another leans over to reach it.
    gap = all[prey.snake][prey.bead] - all[i][head]
    for bead, edit depth in all[i] { depth += gap * max(0.0, 1.0 - F64(bead) / 20.0) }
  }

  all
}

fn depths_of(beads: [Point], branches: [Branch]) -> List<F64> {
  var along = List.filled(beads.size, 0.0)
  for branch in branches {
    turns = turns_along(beads, branch.center)
    var gone = 0.0
    for i, bead in beads {
      weight = closeness(bead, branch)
      if i > 0 { gone += (turns[i] - turns[i - 1]) * weight * pitch }
      along[i] += gone - foreshortening * (bead - branch.center).dot(nearer) * weight
    }
  }

  middle = ((along.min() else 0.0) + (along.max() else 0.0)) / 2.0
  along.map(depth => depth - middle)
}

// This falls from 1 beside the branch to 0 further off, so that a snake isn't bent by flying past.
fn closeness(bead: Point, branch: Branch) -> F64 {
  ((31.0 - distance(bead, branch.center)) / 20.0).clamp(0.0, 1.0)
}
