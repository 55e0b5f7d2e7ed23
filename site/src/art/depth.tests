import ../physics/aim { held_pose }
import ../physics/yard { Yard }
import ../rules/perch { Perch }
import ../rules/plane { heading, point }
import ../toss_helpers { aim_of, yard_after }

const post = Branch { center: point(0.0, 0.0), radius: 4.0, worth: 1 }

test "two coils lie side by side, about the plane of play" {
  found = depths_of(List.filled_by(19, i => heading(F64(i * 40).to_radians()) * 7.0), [post])
  for i in 0..=9 { expect (found[i + 9] - found[i]).is_near(10.0, 0.001) }
  expect (found.min() else 0.0).is_near(-(found.max() else 0.0), 0.001)
}

test "a snake that's far from every branch stays in the plane" {
  found = depths_of(List.filled_by(41, i => point(F64(i) * 5.0 - 100.0, 40.0)), [post])
  expect found.all(depth => depth == 0.0)
}

test "depths that would stretch a snake's picture leave it flat" {
  body = Body.of(held_pose, []) else panic("it isn't sound")
  var along = List.filled(bead_count, 1.0)
  expect pose_seen(body, along) == held_pose.map(bead => bead + nearer)
  along[20] = each(4.0, F64.nan())
  expect pose_seen(body, along) == held_pose
}

pub fn expect_a_true_picture(yard: Yard) {
  all = depths(yard.snakes, yard.branches)
  seen = poses_seen(yard.snakes, yard.branches)
  for i, pose in seen {
    for link in 0..40 { expect distance(pose[link], pose[link + 1]) <= 5.15 }

    // Jaws are drawn as near to what they hold as they really are.
    if yard.snakes[i].bite is some(prey) {
      gap = distance(yard.snakes[i].body.beads[head], yard.snakes[prey.snake].body.beads[prey.bead])
      expect distance(pose[head], seen[prey.snake][prey.bead]).is_near(gap, 0.001)
    }

    // It hasn't been drawn flat, and no coil is beyond the end of its rung.
    for bead, at in yard.snakes[i].body.beads {
      expect pose[bead] == at + nearer * all[i][bead]
      if yard.branches.any(branch => distance(at, branch.center) < 11.0) {
        expect all[i][bead].abs() < 29.0
      }
    }
  }
}

test "no link is drawn over 3% too long, as snakes coil, bite and lie on each other" {
  var yard = Yard(Perch.apple.original_branches())
  for aim in [aim_of(45, 26, 8), aim_of(55, 66, 8), aim_of(55, 50, 6), aim_of(45, 30, 0)] {
    yard.toss(aim)
    while not yard.is_at_rest() {
      yard.tick()
      expect_a_true_picture(yard)
    }
  }

  // The jaws are still seen to hold what they've bitten.
  prey = yard.snakes[2].bite else panic("the third snake should hang by its jaws")
  seen = poses_seen(yard.snakes, yard.branches)
  expect distance(seen[2][head], seen[prey.snake][prey.bead]) < 9.0
}

test "two snakes that have bitten each other are both seen to hold on" {
  yard = yard_after(:apple, [aim_of(42, 60, 6), aim_of(42, 56, 4)])
  seen = poses_seen(yard.snakes, yard.branches)
  for i, snake in yard.snakes {
    prey = snake.bite else panic("each should have bitten the other")
    expect distance(seen[i][head], seen[prey.snake][prey.bead]) < 10.0
  }
}
