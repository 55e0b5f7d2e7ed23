import ./perch { Worth }
import ./plane { between, heading, point }

const post = Branch { center: point(500.0, 300.0), radius: 4.0, worth: 1 }

// An arc round the post, between two angles that are given in degrees.
fn arc(from: Int, to: Int) -> List<Point> {
  List.filled_by(101, i => {
    degrees = F64(from) + F64(to - from) * F64(i) / 100.0
    post.center + heading(degrees.to_radians()) * 7.0
  })
}

// Both ends hang straight down, after `extra` whole turns.
fn hanging(extra: Int) -> List<Point> {
  [point(507.0, 200.0)] + arc(0, 180 + 360 * extra) + [point(493.0, 200.0)]
}

expect complete_coils(hanging(0), [post]) == 0
expect complete_coils(hanging(1), [post]) == 1
expect complete_coils(hanging(3).reversed(), [post]) == 3
expect complete_coils(arc(0, 359), [post]) == 0
expect complete_coils(arc(0, 361), [post]) == 1
expect complete_coils([], [post]) == 0

test "a spiral has as many coils as its whole turns, wherever it starts" (start: u8, turn: i16) {
  degrees = Int(turn) % 1800
  if degrees % 360 == 0 { return }
  expect complete_coils(arc(start, start + degrees), [post]) == degrees.abs() / 360
}

type Length = Int where 15 <= it <= 120

fn line(from: Point, to: Point) -> List<Point> {
  List.filled_by(41, i => post.center + between(from, to, F64(i) / 40.0))
}

// One end hangs `drop` below the post. After `extra` whole turns the other goes down by `sag`, and
// then across to the first end's side, as far as `reach`.
fn pulled_aside(extra: Int, drop: Int, sag: Int, reach: Length) -> List<Point> {
  corner = point(-7.0, F64(-sag))
  line(point(7.0, F64(-drop)), point(7.0, 0.0))
    + arc(0, 180 + 360 * extra)
    + line(point(-7.0, 0.0), corner)
    + line(corner, point(F64(reach), corner.y))
}

test "an end that's pulled aside makes a coil if it crosses the other, and not if it's well below" (
  short: Length,
  gap: Length,
  reach: Length,
) {
  (extra, long) = (each(0..3), short + 15 + gap)
  (crossed, open) =
    (pulled_aside(extra, long, short, reach), pulled_aside(extra, short, long, reach))
  for beads in [crossed, crossed.reversed()] { expect complete_coils(beads, [post]) == extra + 1 }
  for beads in [open, open.reversed()] { expect complete_coils(beads, [post]) == extra }
}

test "a turn that's wound over another snake's head is still a coil" {
  beads =
    List.filled_by(41, i => post.center + heading(F64(i) * tau / 36.0) * (8.0 + F64(i) * 0.47))
  expect complete_coils(beads, [post]) == 1
}

test "going most of the way round and back again is no coil" {
  expect complete_coils(arc(0, 300) + arc(300, 0), [post]) == 0
}

test "a loop that doesn't go round the branch is no coil" {
  expect complete_coils(hanging(2), [Branch { ..post, center: point(600.0, 300.0) }]) == 0
}

test "coils on two branches add up, but their leftovers don't" {
  other = Branch { ..post, center: point(600.0, 300.0) }
  beads = arc(-600, 0) + arc(180, 780).map(bead => bead + point(100.0, 0.0))
  expect complete_coils(beads, [post, other]) == 2
}

test "a snake is coiled on just the branches that it goes right round" {
  branches = [post, Branch { ..post, center: point(600.0, 300.0), worth: 4 }]
  for (degrees, worths) in [(480, List<Worth>.filled(1, 1)), (780, [1, 4])] {
    beads = arc(-600, 0) + arc(180, degrees).map(bead => bead + point(100.0, 0.0))
    expect worths_coiled_on(beads, branches) == worths
  }
}
