// A toy snake's jaws are molded open. If its snout runs into another snake they catch, and it
// hangs there until it's wrenched off.
import ./rope { head, radii }
import ./snake { BeadId, Snake, position, push_apart }

// The jaws take what lies within about 60° of straight ahead, if it comes at them this fast.
const least_facing = 0.5
const least_speed = 200.0

// They let go when a pull opens a gap this wide in one step.
const breaking_gap = 1.2

// Closes the jaws of `biter`, if that's a head, on a bead that it's running into.
pub fn try_to_bite(edit snakes: [Snake], biter: BeadId, prey: BeadId) {
  if biter.bead != head or prey.bead == head or snakes[biter.snake].bite is not none { return }
  (skull, neck) = (snakes[biter.snake].rope.beads[head], snakes[biter.snake].rope.beads[head + 1])
  target = snakes[prey.snake].rope.beads[prey.bead]
  toward = (target.at - skull.at).normalize_or_zero()
  if toward.dot((skull.at - neck.at).normalize_or_zero()) < least_facing { return }
  if toward.dot(skull.velocity - target.velocity) < least_speed { return }
  snakes[biter.snake].bite = prey
}

// Keeps each pair of jaws on the bead that it has caught.
pub fn hold_on(edit snakes: [Snake]) {
  for i in 0..snakes.size {
    prey = snakes[i].bite else continue
    if not snakes[i].is_awake() { continue }
    biter = BeadId { snake: i, bead: head }
    toward = position(snakes, prey) - position(snakes, biter)
    gap = toward.length() - radii[head] - radii[prey.bead]
    if gap > breaking_gap {
      snakes[i].bite = none
    } else if gap > 0.0 {
      push_apart(edit snakes, biter, prey, toward.normalize_or_zero() * gap)
    }
  }
}

// A fallen snake is out of play, so it lets go, and nothing can go on holding it.
pub fn drop_the_fallen(edit snakes: [Snake]) {
  claim bites_are_in_play(snakes)

  for i in 0..snakes.size {
    prey = snakes[i].bite else continue
    if snakes[i].state == :fallen or snakes[prey.snake].state == :fallen { snakes[i].bite = none }
  }
}

pub spec fn bites_are_in_play(snakes: [Snake]) -> Bool {
  every snake in snakes {
    if snake.bite is some(prey) {
      snake.state != :fallen and prey.snake < snakes.size and snakes[prey.snake].state != :fallen
    }
  }
}
