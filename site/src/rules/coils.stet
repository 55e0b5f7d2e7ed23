// Counting how many times a snake goes round a branch.
import math { tau }
import ./perch { Branch, Worth }
import ./plane { Point, distance }

// A coil has to come back this near to where it began, which leaves room for another snake's head
// to be wound into it.
const widest_gap = 20.0

// How far round `center` the body has gone by each bead, in turns counterclockwise from the head.
pub fn turns_along(beads: [Point], center: Point) -> List<F64> {
  var turns = List.filled(beads.size, 0.0)
  for i in 1..beads.size {
    (from, to) = (beads[i - 1] - center, beads[i] - center)
    turns[i] = turns[i - 1] + from.cross(to).atan2(from.dot(to)) / tau
  }

  turns
}

// The most that any stretch of the body winds round `center`, either way, of those that end about
// as far out as they begin. A snake that's only draped comes to under 1 unless its ends meet, even
// if the long one is pulled round below the short one.
pub fn winding(beads: [Point], center: Point) -> F64 {
  turns = turns_along(beads, center)
  out = beads.map(bead => distance(bead, center))
  var most = 0.0
  for to in 0..beads.size {
    for from in 0..to {
      if (out[to] - out[from]).abs() <= widest_gap {
        most = max(most, (turns[to] - turns[from]).abs())
      }
    }
  }

  most
}

// Part of a turn counts for nothing, and parts on two branches don't add up to one.
pub fn complete_coils(beads: [Point], branches: [Branch]) -> u8 {
  claim result == min(branches.sum(branch => whole_turns(winding(beads, branch.center))), 255)

  // Nobody loses a coil because of the branch that it's on, or gets one without going right round.
  claim every branch in branches { result >= whole_turns(winding(beads, branch.center)) }
  claim if branches.all(branch => winding(beads, branch.center) < 1.0) { result == 0 }

  count = branches.sum(branch => whole_turns(winding(beads, branch.center)))
  u8(min(count, 255))
}

// The numbers on the branches that the snake has a complete coil on.
pub fn worths_coiled_on(beads: [Point], branches: [Branch]) -> List<Worth> {
  branches.filter(branch => complete_coils(beads, [branch]) > 0).map(branch => branch.worth)
}

fn whole_turns(turns: F64) -> Int {
  claim 0 <= result <= 255
  claim if turns < 1.0 { result == 0 }
  claim if 0.0 <= turns <= 255.0 { F64(result) == turns.floor() }

  turns.floor().to_int_clamped(0, 255)
}
