import ./gardens { branches_in }
import ./physics/rope { head, tail }
import ./rules/perch { Perch }
import ./toss_helpers { aim_of, low_miss, take_turn, take_turns }

test "Robin's best toss reaches each branch of each perch in each garden, side on" {
  set_time_limit(120s)
  perch = each(Perch.all)
  for garden in 1..=100 {
    branches = branches_in(garden, perch)
    for target in branches {
      aim = aim_at(target, branches)
      seconds = seconds_to(aim, target)
      expect error_at(aim, target) < 10.0
      pose = aim.pose_after(seconds)
      course = (aim.center_after(seconds + 0.01) - aim.center_after(seconds)).normalize_or_zero()
      expect (pose[head] - pose[tail]).normalize_or_zero().dot(course).abs() < 0.3
    }
  }
}

// The gardens' tests start from this in looking for a toss that wins a branch.
pub fn side_on_through(target: Branch, degrees: Degrees) -> Aim {
  arc = arc_through(target, degrees)
  side_on(arc, seconds_to(arc, target))
}

test "Robin goes after the other side's snakes, and spares its own" {
  var game = Game(false, 1)
  take_turns(edit game, [aim_of(45, 26, 8), aim_of(55, 66, 8), aim_of(80, 0, 8)])
  expect appeal(game, 0) > 1.0 and appeal(game, 1) == 2.0 and appeal(game, 2) < 3.0
}

test "Robin's luck changes from toss to toss, and from game to game" {
  var game = Game(false, 1), aims = Set<Aim>()
  for _ in 0..5 {
    for seed in [u32(0), 1000] { _ = aims.add(next_aim(game, seed)) }
    take_turn(edit game, low_miss)
  }

  expect aims.size == 10
}

// This also plays the physics through more tangles than the other tests do. Seeds 12 and 13 once
// left a loop spinning for ever, and 169 wedged a snake so that it couldn't move.
test "when Robin plays itself, every toss settles, and most of them score" {
  set_time_limit(120s)
  var rng = random.new(each(1, 12, 13, 169))
  var game = Game(false, 1), scoring = 0
  while game.phase != :game_over {
    game.start_next_round()
    take_turn(edit game, choose(game, edit rng))
    expect game.yard.seconds_since_toss() <= 12.0
    for i, snake in game.yard.snakes {
      expect snake.refused_moves <= 1
      if snake.body.beads.all(bead => bead.y > 50.0) { expect game.yard.scores[i].points() > 0 }
    }

    if game.yard.scores.last()?.branch is not none { scoring += 1 }
  }

  expect scoring > 9
}

test "in other gardens too, most of Robin's tosses score" {
  set_time_limit(120s)
  var rng = random.new(1), scoring = 0
  for garden in 2..=100 {
    var game = Game(false, garden)
    take_turn(edit game, choose(game, edit rng))
    if game.at_stake().gold > 0 { scoring += 1 }
  }

  expect scoring > 66
}
