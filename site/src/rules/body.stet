// Where a snake is. The physics only proposes moves, and a Body refuses any that would stretch it
// or take it through a branch. The page draws and scores nothing but Bodies.
import json { Json }
import ./perch { Branch }
import ./plane { Point, squared_distance }

// A snake is a chain of beads, from its head at 0 to the tip of its tail.
pub const link_count = 40
pub const bead_count = link_count + 1
pub const link_length = 5.0

// A link may give by 3%.
const longest_link = 5.15

// No bead moves further than this at once, or comes nearer than this to a branch's bark. Together
// they leave no way to jump a branch, or to let one slip between two beads.
pub const longest_move = 6.0
const least_clearance = 2.2

pub type Body { pub readonly branches: List<Branch>, pub readonly beads: List<Point> }
  claim is_sound(@beads, @branches)

pub Body is Json

// Returns none if the beads are stretched, or lie in a branch.
pub fn Body.of(beads: [Point], branches: [Branch]) -> Body? {
  claim (result is none) == not is_sound(beads, branches)
  claim if result is some(body) {
    identical(body.beads, beads) and identical(body.branches, branches)
  }

  if not is_sound(beads, branches) { return none }
  Body { branches, beads }
}

// Returns false, and stays where it is, if the move would break a rule.
pub fn Body.move_to(edit self, beads: [Point]) -> Bool {
  claim result == (is_sound(beads, @branches) and is_short_move(old @beads, beads))
  claim identical(@beads, if result { beads } else { old @beads })
  claim identical(@branches, old @branches)

  if not (is_sound(beads, @branches) and is_short_move(@beads, beads)) { return false }
  @beads = beads
  true
}

// body_proofs.stet shows that such a move can't take any part of a snake through a branch.
pub spec fn is_safe_move(before: Body, after: Body) -> Bool {
  identical(before.branches, after.branches) and is_short_move(before.beads, after.beads)
}

pub proof fn staying_put_is_safe(body: Body) {
  claim is_safe_move(body, body)

  // A bead in the garden is finite, and so is no distance from itself.
  prove every bead in body.beads { is_in_garden(bead) and squared_distance(bead, bead) <= 1.0 }
}

pub fn is_sound(beads: [Point], branches: [Branch]) -> Bool {
  is_unstretched(beads)
    and beads.all(bead => is_in_garden(bead))
    and branches.all(branch => beads.all(bead => is_clear(bead, branch)))
}

pub fn is_unstretched(beads: [Point]) -> Bool {
  beads.size == bead_count and every i in 0..link_count { is_link(beads[i], beads[i + 1]) }
}

pub fn is_short_move(from: [Point], to: [Point]) -> Bool {
  require from.size == to.size

  every i in 0..from.size {
    squared_distance(from[i], to[i]) <= longest_move * longest_move
  }
}

// This also rules out a coordinate that isn't a number.
fn is_in_garden(bead: Point) -> Bool { bead.x.abs() <= 5000.0 and bead.y.abs() <= 5000.0 }

fn is_link(a: Point, b: Point) -> Bool { squared_distance(a, b) <= longest_link * longest_link }

fn is_clear(bead: Point, branch: Branch) -> Bool {
  reach = branch.radius + least_clearance
  squared_distance(bead, branch.center) >= reach * reach
}
