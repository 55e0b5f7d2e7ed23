// Plays many rounds at random, and judges each toss by where the snakes lie, as someone on the lawn
// would. It doesn't use the lifts or the angles that the yard scores by.
import random { Rng }
import ../art/depth { expect_a_true_picture }
import ../art/tags { expect_clear_tags }
import ../gardens { branches_in }
import ../rules/body { link_count, link_length }
import ../rules/perch { Perch }
import ../rules/plane { Point, distance }
import ../toss_helpers { toss_to_rest }
import ./aim { Aim }
import ./yard { Yard, after_waking, furthest_move, points }

// A third of these go anywhere, and the rest go toward the tree, where they tangle.
fn random_aim(edit rng: Rng) -> Aim {
  tumble = rng.between(-24, 24)
  if rng.below(3) == 0 {
    Aim { degrees: rng.between(15, 80), power: rng.between(0, 100), tumble }
  } else {
    Aim { degrees: rng.between(45, 65), power: rng.between(25, 80), tumble }
  }
}

// The thickest part of a snake is its head, which has a radius of 5.5.
fn touches_its_holder(yard: Yard, snake: Size) -> Bool {
  yard.snakes[snake].body.beads.any(bead => match yard.scores[snake].holder {
    :lawn => bead.y < 6.0
    :branch(i) => distance(bead, yard.branches[i].center) < yard.branches[i].radius + 6.0
    :snake(i) => yard.snakes[i].body.beads.any(other => distance(bead, other) < 12.0)
  })
}

// The most times running that the body crosses the same way over `center`, with each crossing back
// undoing one. That's n or n + 1 if it has n complete coils.
fn laps(beads: [Point], center: Point) -> Int {
  var net = 0, least = 0, most = 0
  for i in 0..link_count {
    (was_left, is_left) = (beads[i].x < center.x, beads[i + 1].x < center.x)
    if beads[i].y < center.y or was_left == is_left { continue }
    net += if is_left { 1 } else { -1 }
    (least, most) = (min(least, net), max(most, net))
  }

  most - least
}

fn expect_fair_scores(yard: Yard) {
  for i, snake in yard.snakes {
    (score, beads) = (yard.scores[i], snake.body.beads)
    if snake.state == :fallen {
      expect score.points() == 0 and beads.all(bead => bead.y < 45.0)
      continue
    }

    expect touches_its_holder(yard, i)
    if beads.all(bead => bead.y > 100.0) { expect score.branch is not none }
    if score.branch is none { continue }
    counts = yard.branches.map(branch => laps(beads, branch.center))
    expect counts.sum(count => max(count - 1, 0)) <= score.coils <= counts.sum()
  }
}

// A later snake that only comes near should neither move one that has been scored, nor change that.
fn expect_true_rest(yard: Yard) {
  later = after_waking(yard)
  expect points(later) == points(yard)
  expect furthest_move(yard.snakes, later.snakes) < link_length
}

// The first run stays in garden 1, and the second plays a round in every garden.
test "of 600 tosses at each perch, all are scored fairly, and one at most has a move refused" {
  set_time_limit(300s)
  is_touring = each(false, true)
  perch = each(Perch.all)
  var rng = random.new(Int(perch)), refused_moves = 0, long_tosses = 0, hangers = 0
  for garden in 1..=100 {
    var yard = Yard(branches_in(if is_touring { garden } else { 1 }, perch))
    for _ in 0..6 {
      toss_to_rest(edit yard, random_aim(edit rng))
      expect_fair_scores(yard)
      expect_true_rest(yard)
      expect_a_true_picture(yard)
      expect_clear_tags(yard)
      if yard.seconds_since_toss() > 12.0 { long_tosses += 1 }
    }

    refused_moves += yard.snakes.sum(snake => snake.refused_moves)
    hangers += yard.scores.count(score => score.holder is :snake(_) and score.points() > 0)
  }

  expect refused_moves <= 1
  expect long_tosses <= 3
  expect hangers >= 10
}
