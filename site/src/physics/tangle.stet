// Where snakes meet each other. A snake doesn't collide with itself, since its coils lie side by
// side along the branch.
import ../rules/plane { Point, point, squared_distance }
import ./contact { push_out }
import ./jaws
import ./rope { radii }
import ./snake { BeadId, Snake, Snapshot, at_most_woken, position, push_apart }

const rubber_grip = 0.5

// Beads that are within this of touching are paired up, and the pairs last until some bead has gone
// a quarter as far.
const pairing_margin = 6.0

// Two beads that stick are drawn back from as much sliding as this.
const longest_creep = 0.05

// `creep` is how far the first bead has slid over the second since they stuck. Without that memory,
// a snake that lay on another would ooze off it.
data Pair { first: BeadId, second: BeadId, creep: Point = point(0.0, 0.0) }

pub type Tangle { pairs: List<Pair>, paired_at: Snapshot }

pub fn Tangle.new() -> Tangle { Tangle { pairs: [], paired_at: Snapshot.of([]) } }

// Finds the beads that may soon touch, and wakes their snakes.
pub fn Tangle.refresh(edit self, edit snakes: [Snake]) {
  claim at_most_woken(old snakes, snakes)

  if @paired_at.still_fits(snakes, pairing_margin / 4.0) { return }
  @paired_at = Snapshot.of(snakes)
  loop {
    decreases snakes.count(snake => not snake.is_awake())

    @pairs = near_pairs(snakes)
    sleeper = @pairs.first_where(
      pair => not snakes[pair.first.snake].is_awake() or not snakes[pair.second.snake].is_awake()
    ) else return
    snakes[sleeper.first.snake].state = :awake
    snakes[sleeper.second.snake].state = :awake
  }
}

fn near_pairs(snakes: [Snake]) -> List<Pair> {
  claim every pair in result { pair.is_in_play(snakes) }

  var pairs = List<Pair>()
  for first, one in snakes {
    for second, other in snakes[..first] {
      if one.state == :fallen or other.state == :fallen { continue }
      if one.is_awake() or other.is_awake() { add_pairs(edit pairs, snakes, first, second) }
    }
  }

  pairs
}

fn add_pairs(edit pairs: List<Pair>, snakes: [Snake], first: Size, second: Size) {
  for i, one in snakes[first].body.beads {
    for j, other in snakes[second].body.beads {
      reach = radii[i] + radii[j] + pairing_margin
      if squared_distance(one, other) >= reach * reach { continue }
      pairs.push(Pair {
        first: BeadId { snake: first, bead: i },
        second: BeadId { snake: second, bead: j },
      })
    }
  }
}

// Pushes apart the beads that overlap, and holds together those that are bitten.
pub fn Tangle.separate(self, edit snakes: [Snake]) {
  claim at_most_woken(old snakes, snakes)

  for pair in @pairs {
    offset = position(snakes, pair.first) - position(snakes, pair.second)
    reach = pair.reach()
    if offset.length_squared() >= reach * reach { continue }
    sliding = pair.creep + pair.motion(snakes)
    push = push_out(offset.normalize_or_zero(), reach - offset.length(), sliding, rubber_grip)
    push_apart(edit snakes, pair.first, pair.second, push)
    jaws.try_to_bite(edit snakes, pair.first, pair.second)
    jaws.try_to_bite(edit snakes, pair.second, pair.first)
  }

  jaws.hold_on(edit snakes)
}

// Ends a step.
pub fn Tangle.remember_creep(edit self, snakes: [Snake]) {
  for edit pair in @pairs {
    gap = (position(snakes, pair.first) - position(snakes, pair.second)).length() - pair.reach()
    creep = if gap < longest_creep { pair.creep + pair.motion(snakes) } else { point(0.0, 0.0) }
    pair.creep = creep * (longest_creep / max(creep.length(), longest_creep))
  }
}

spec fn Pair.is_in_play(self, snakes: [Snake]) -> Bool {
  @first.snake < snakes.size
    and snakes[@first.snake].state != :fallen
    and @second.snake < snakes.size
    and snakes[@second.snake].state != :fallen
}

fn Pair.reach(self) -> F64 { radii[@first.bead] + radii[@second.bead] }

// How far the first bead has moved in this step, as seen from the second.
fn Pair.motion(self, snakes: [Snake]) -> Point {
  one = snakes[@first.snake].rope.beads[@first.bead]
  other = snakes[@second.snake].rope.beads[@second.bead]
  (one.at - one.was) - (other.at - other.was)
}
