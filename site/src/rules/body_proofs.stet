// A Body only tests its beads, and only where a move ends. These proofs show that this is enough
// for the brief's rules, at every point along the snake and at every moment of the move.
import ./body { Body, is_safe_move, is_unstretched, link_count }
import ./plane { Point, between, squared_distance }

pub proof fn never_stretches(body: Body, link: Int) {
  require 0 <= link < link_count

  // A link is 5 long at rest, and 3% more than that is 5.15.
  claim squared_distance(body.beads[link], body.beads[link + 1]).sqrt() <= 5.1501
}

// The picture of a snake is held to the same limit.
pub proof fn never_looks_stretched(pose: [Point], link: Int) {
  require is_unstretched(pose), 0 <= link < link_count
  claim squared_distance(pose[link], pose[link + 1]).sqrt() <= 5.1501
}

// `after` is any pose that `move_to` accepts from `before`. The point `along` a link, at the moment
// `when` in the move, is outside the wood.
pub proof fn never_passes_through_a_branch(
  before: Body,
  after: Body,
  branch: Int,
  link: Int,
  along: F64,
  when: F64,
) {
  require is_safe_move(before, after)
  require 0 <= branch < before.branches.size, 0 <= link < link_count
  require 0.0 <= along <= 1.0, 0.0 <= when <= 1.0

  spec wood = before.branches[branch]
  spec (a, b) = (before.beads[link], before.beads[link + 1])
  spec (c, d) = (after.beads[link], after.beads[link + 1])
  spec spot = between(between(a, b, along), between(c, d, along), when)
  claim squared_distance(spot, wood.center) > wood.radius * wood.radius

  sweep_stays_out(a, b, c, d, along, when, wood.center, wood.radius)
}

// A link moves from a and b to c and d, all of which are clear of a branch.
proof fn sweep_stays_out(
  a: Point,
  b: Point,
  c: Point,
  d: Point,
  along: F64,
  when: F64,
  center: Point,
  radius: F64,
) {
  spec reach = (radius + 2.2) * (radius + 2.2)

  require is_within(a, 5000.0), is_within(b, 5000.0), is_within(c, 5000.0), is_within(d, 5000.0)
  require is_within(center, 2000.0), 3.0 <= radius <= 20.0, 0.0 <= along <= 1.0, 0.0 <= when <= 1.0
  require squared_distance(a, center) >= reach, squared_distance(b, center) >= reach
  require squared_distance(c, center) >= reach, squared_distance(d, center) >= reach
  require squared_distance(a, b) <= 26.6, squared_distance(c, d) <= 26.6
  require squared_distance(a, c) <= 36.0, squared_distance(b, d) <= 36.0

  spec (start, end) = (between(a, b, along), between(c, d, along))
  claim squared_distance(between(start, end, when), center) > radius * radius

  prove 27.0 <= reach <= 500.0
  chord_stays_out(a, b, along, center, reach, 26.6)
  chord_stays_out(c, d, along, center, reach, 26.6)
  chords_stay_near(a, b, c, d, along)
  chord_stays_out(start, end, when, center, reach - 6.8, 36.1)
  prove reach - 16.0 > radius * radius
}

spec fn is_within(a: Point, limit: F64) -> Bool { a.x.abs() <= limit and a.y.abs() <= limit }

// If both ends of a short chord are far from a center, then so is the rest of it. `least` and
// `span` are squared distances.
proof fn chord_stays_out(a: Point, b: Point, share: F64, center: Point, least: F64, span: F64) {
  require is_within(a, 2e4), is_within(b, 2e4), is_within(center, 2e4), 0.0 <= share <= 1.0
  require 0.0 <= least <= 1000.0, 0.0 <= span <= 100.0
  require squared_distance(a, center) >= least, squared_distance(b, center) >= least
  require squared_distance(a, b) <= span
  claim squared_distance(between(a, b, share), center) >= least - span / 4.0 - 0.05

  // This is Stewart's theorem, with room for rounding.
  spec average = (1.0 - share) * squared_distance(a, center) + share * squared_distance(b, center)
  spec sag = share * (1.0 - share) * squared_distance(a, b)
  prove (squared_distance(between(a, b, share), center) - (average - sag)).abs() <= 0.001
  prove share * (1.0 - share) <= 0.2501
  prove sag <= span / 4.0 + 0.02
  prove average >= least - 0.001
}

// If both ends of a link move a short way, from a and b to c and d, then so does the rest of it.
proof fn chords_stay_near(a: Point, b: Point, c: Point, d: Point, share: F64) {
  require is_within(a, 5000.0), is_within(b, 5000.0), is_within(c, 5000.0), is_within(d, 5000.0)
  require 0.0 <= share <= 1.0, squared_distance(a, c) <= 36.0, squared_distance(b, d) <= 36.0

  spec gap = squared_distance(between(a, b, share), between(c, d, share))
  claim gap <= 36.1

  spec average = (1.0 - share) * squared_distance(a, c) + share * squared_distance(b, d)
  spec sag = share * (1.0 - share) * squared_distance(a - c, b - d)
  prove (gap - (average - sag)).abs() <= 0.001
  average_is_bounded(squared_distance(a, c), squared_distance(b, d), share)
}

proof fn average_is_bounded(first: F64, second: F64, share: F64) {
  require 0.0 <= first <= 36.0, 0.0 <= second <= 36.0, 0.0 <= share <= 1.0
  claim (1.0 - share) * first + share * second <= 36.001
}
