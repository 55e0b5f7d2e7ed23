// Makes a toss worth watching. The camera closes in and time slows as a snake catches, and the dull
// part is hurried. None of this changes what happens, since the physics always takes the same
// steps.
import ../physics/rope { center_of_mass }
import ../physics/yard { Yard }
import ../rules/plane { distance, point }
import ./camera { Shot, whole_garden }

const close_up = point(340.0, 280.0)
const close_up_range = 170.0

pub fn shot_of_latest_toss(yard: Yard) -> Shot {
  snake = yard.snakes.last() else return whole_garden
  center = center_of_mass(snake.body.beads)
  branch = yard.branches.min_by(branch => distance(center, branch.center)) else return whole_garden
  if distance(center, branch.center) > close_up_range { return whole_garden }
  Shot { center: (center + branch.center) / 2.0, size: close_up }
}

// How many seconds of the game pass in a real one.
pub fn pace(yard: Yard) -> F64 {
  since_contact = yard.seconds_since_contact() else return 1.0
  if yard.snakes.all(snake => not snake.is_awake() or snake.is_low()) { return 3.0 }
  slowest = if shot_of_latest_toss(yard) == whole_garden { 1.0 } else { 0.4 }
  (0.4 + (since_contact - 0.5) * 1.1).clamp(slowest, 2.0)
}
