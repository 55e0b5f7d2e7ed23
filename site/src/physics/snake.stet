// A snake that has been thrown: the physics that proposes its moves, and the Body that takes them.
import json { Json }
import ../rules/body { Body, is_safe_move, link_length }
import ../rules/holders { Lifts }
import ../rules/perch { Branch }
import ../rules/plane { Point, point, squared_distance }
import ./aim { Aim, held_pose }
import ./contact
import ./rope { Rope, masses }

// The share of its speed that a snake keeps when a move is refused.
const speed_kept = 0.8

// A snake that comes to rest with all of it within nine links of the lawn has fallen.
const fallen_height = 9.0 * link_length

// A snake that's asleep stays exactly as it is until another comes up to it. One that has fallen
// lies to the side on the lawn, where nothing reaches it.
pub type State = awake | asleep | fallen
pub State is Json

pub data BeadId { snake: Size, bead: Size }
pub BeadId is Json

pub data Snake {
  body: Body,
  rope: Rope,
  lifts: Lifts = Lifts.zero(0, 0),
  state: State = :awake,
  bite: BeadId? = none,
  refused_moves: Int = 0,

  // How fast the whole snake was going in its last move.
  velocity: Point,
}

// Lifts are measured afresh after each toss.
pub Snake is Json { skip lifts }

pub fn Snake.thrown(aim: Aim, branches: [Branch]) -> Snake {
  claim identical(result.body.branches, branches) and identical(result.body.beads, held_pose)
  claim result.is_awake() and result.bite is none

  body = Body.of(held_pose, branches) else panic("a branch is in the thrower's way")
  Snake { body, rope: aim.launch(), lifts: Lifts.zero(branches.size, 0), velocity: aim.velocity() }
}

pub fn Snake.is_awake(self) -> Bool { @state == :awake }

pub fn Snake.is_low(self) -> Bool { @body.beads.all(bead => bead.y < fallen_height) }

pub fn Snake.meet_scenery(edit self) {
  for i, branch in @body.branches {
    @lifts.branches[i] += contact.meet_branch(edit @rope, branch)
  }

  @lifts.lawn += contact.meet_lawn(edit @rope)
}

// Moves the body to where the physics has got to, unless the body refuses.
pub fn Snake.commit(edit self) {
  claim is_safe_move(old @body, @body)

  if @body.move_to(@rope.positions()) { @velocity = @rope.velocity() } else { @go_back() }
}

// The physics goes back to the body. The snake loses its whirl, but carries on the way it was
// going, a little slower each time until it finds a move that's taken.
fn Snake.go_back(edit self) {
  @refused_moves += 1
  @velocity = @velocity * speed_kept
  @rope = Rope(@body.beads, _ => @velocity)

  // A step would snap any stretch out of the links at once, and that move could be refused too,
  // over and over. So it's let out here, where it gives the beads no speed.
  @rope.pull_taut(false)
}

pub spec fn same_bodies(before: [Snake], after: [Snake]) -> Bool {
  before.size == after.size and every i, snake in after { identical(snake.body, before[i].body) }
}

// No snake has moved, and none has changed its state, except to wake from sleep.
pub spec fn at_most_woken(before: [Snake], after: [Snake]) -> Bool {
  before.size == after.size and every i, snake in after {
    identical(snake.body, before[i].body)
      and (snake.state == before[i].state or (before[i].state == :asleep and snake.is_awake()))
  }
}

// Each snake has made one move of the kind that's proved to be safe.
pub spec fn moved_safely(before: [Snake], after: [Snake]) -> Bool {
  before.size == after.size and every i, snake in after { is_safe_move(before[i].body, snake.body) }
}

// There's one more snake, which starts in the thrower's hand, and the others are where they were.
pub spec fn one_was_thrown(before: [Snake], after: [Snake]) -> Bool {
  after.size == before.size + 1
    and identical(after[before.size].body.beads, held_pose)
    and every i, snake in before {
      identical(after[i].body, snake.body) and after[i].state == snake.state
    }
}

pub fn position(snakes: [Snake], id: BeadId) -> Point { snakes[id.snake].rope.beads[id.bead].at }

// Moves `first` by `push` as seen from `second`. The lighter gives way more, so momentum is kept.
pub fn push_apart(edit snakes: [Snake], first: BeadId, second: BeadId, push: Point) {
  impulse = push / (1.0 / masses[first.bead] + 1.0 / masses[second.bead])
  shove(edit snakes[first.snake], first.bead, impulse, second.snake)
  shove(edit snakes[second.snake], second.bead, -impulse, first.snake)
}

fn shove(edit snake: Snake, bead: Size, impulse: Point, other_snake: Size) {
  snake.rope.beads[bead].at += impulse / masses[bead]
  snake.lifts.snakes[other_snake] += impulse.y
}

// Where every snake was at some moment.
pub type Snapshot { poses: List<List<Point>> }

pub fn Snapshot.of(snakes: [Snake]) -> Snapshot {
  Snapshot { poses: snakes.map(snake => snake.body.beads) }
}

// Whether these are the same snakes, and no bead has gone further than `limit` since.
pub fn Snapshot.still_fits(self, snakes: [Snake], limit: F64) -> Bool {
  @poses.size == snakes.size and every s, pose in @poses {
    every i, bead in snakes[s].body.beads { squared_distance(bead, pose[i]) <= limit * limit }
  }
}
