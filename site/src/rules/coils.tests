import ./plane { heading, point }

const post = Branch { center: point(500.0, 300.0), radius: 4.0, worth: 1 }

// An arc round the post, between two angles that are given in degrees.
fn arc(from: Int, to: Int) -> List<Point> {
  List.filled_by(101, i => {
    degrees = F64(from) + F64(to - from) * F64(i) / 100.0
    post.center + heading(degrees.to_radians()) * 7.0
  })
}

// Both ends hang straight down, after `extra` whole turns.
fn hanging(extra: Int) -> List<Point> {
  [point(507.0, 200.0)] + arc(0, 180 + 360 * extra) + [point(493.0, 200.0)]
}

expect complete_coils(hanging(0), [post]) == 0
expect complete_coils(hanging(1), [post]) == 1
expect complete_coils(hanging(3).reversed(), [post]) == 3
expect complete_coils(arc(0, 359), [post]) == 0
expect complete_coils(arc(0, 361), [post]) == 1
expect complete_coils([], [post]) == 0

test "a spiral has as many coils as its whole turns, wherever it starts" (start: u8, turn: i16) {
  degrees = Int(turn) % 1800
  if degrees % 360 == 0 { return }
  expect complete_coils(arc(start, start + degrees), [post]) == degrees.abs() / 360
}

test "going most of the way round and back again is no coil" {
  expect complete_coils(arc(0, 300) + arc(300, 0), [post]) == 0
}

test "a loop that doesn't go round the branch is no coil" {
  expect complete_coils(hanging(2), [Branch { ..post, center: point(600.0, 300.0) }]) == 0
}

test "coils on two branches add up, but their leftovers don't" {
  other = Branch { ..post, center: point(600.0, 300.0) }
  beads = arc(-600, 0) + arc(180, 780).map(bead => bead + point(100.0, 0.0))
  expect complete_coils(beads, [post, other]) == 2
}
