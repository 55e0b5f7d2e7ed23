import ../rules/plane { distance }
import ./rope { head, step_seconds, tail }

fn flown_for_a_second(aim: Aim) -> List<Point> {
  var rope = aim.launch()
  for _ in 0..1920 {
    rope.drift(0.0)
    rope.uncrease()
    rope.pull_taut(true)
    rope.take_velocities()
  }

  rope.positions()
}

test "a snake tumbles about a point nearer its head than its tail" {
  // The moments about the head are 8 × 200 for the tail and 39 × 0.6 × 100 for the body.
  expect distance(held_center, held_pose[head]).is_near(3940.0 / 47.4, 0.001)
}

test "a snake in the air goes where the aim foretold, and turns as far" {
  aim = Aim { degrees: each(15, 55, 80), power: each(0, 100), tumble: each(-24, 0, 8) }
  (flown, foretold) = (flown_for_a_second(aim), aim.pose_after(1.0))
  expect distance(center_of_mass(flown), aim.center_after(1.0)) < 0.5
  for i in 0..bead_count { expect distance(flown[i], foretold[i]) < 6.0 }
}

test "backspin swings the head forward first" {
  pose = Aim { tumble: 20 }.pose_after(0.25)
  expect (pose[head].x - pose[tail].x).is_near(200.0, 0.001)
}

test "an aim stops at each of its limits" {
  expect Aim.nearest(14, -1, -25) == Aim { degrees: 15, power: 0, tumble: -24 }
  expect Aim.nearest(81, 101, 25) == Aim { degrees: 80, power: 100, tumble: 24 }
  expect Aim { degrees: 79, power: 7, tumble: 0 }.nudged(degrees: 2, tumble: -3)
    == Aim { degrees: 80, power: 7, tumble: -3 }
}

expect Aim {}.turning_at(0.53).tumble == 11 and Aim {}.turning_at(-2.0).tumble == -24
