import ./plane { point }

const post = Branch { center: point(100.0, 300.0), radius: 4.0, worth: 1 }

// A straight snake that runs to the right from x = 2.5, so that a link's middle is over the post.
fn level_at(height: F64, spacing: F64 = 5.0) -> List<Point> {
  List.filled_by(bead_count, i => point(2.5 + F64(i) * spacing, height))
}

fn body_at(height: F64) -> Body {
  Body.of(level_at(height), [post]) else panic("it isn't sound")
}

expect Body.of(level_at(400.0, spacing: 5.14), [post]) is not none
expect Body.of(level_at(400.0, spacing: 5.16), [post]) is none
expect Body.of(level_at(303.0), [post]) is none
expect Body.of(level_at(F64.nan()), []) is none
expect Body.of([], []) is none

test "a short move through open air is taken" {
  var body = body_at(312.0)
  expect body.move_to(level_at(307.0))
  expect body.beads == level_at(307.0)
}

test "a jump to the far side of a branch is refused, though both poses are sound" {
  var body = body_at(307.0)
  expect is_sound(level_at(293.0), [post])
  expect not body.move_to(level_at(293.0))
  expect body.beads == level_at(307.0)
}

test "no series of moves takes a level snake down past a branch" (drops: List<u8>) {
  var body = body_at(310.0)
  for drop in drops {
    _ = body.move_to(level_at(body.beads[0].y - F64(drop) / 10.0))
    expect body.beads[0].y > 304.0
  }
}
