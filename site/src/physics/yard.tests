import random { Rng }
import ../rules/body { link_count }
import ../rules/perch { Perch }
import ../rules/plane { Point, distance, point }
import ../toss_helpers { aim_of, tick_to_rest, toss_to_rest, yard_after }
import ./rope { center_of_mass, gravity, radii }

pub fn points(yard: Yard) -> List<Int> { yard.scores.map(score => score.points()) }

// Counts coils another way: with n coils and both ends hanging, a snake crosses over n + 1 times.
fn crossings_over(beads: [Point], center: Point) -> Int {
  var count = 0
  for i in 0..link_count {
    if beads[i].y > center.y and (beads[i].x < center.x) != (beads[i + 1].x < center.x) {
      count += 1
    }
  }

  count
}

test "a snake that meets a branch side on winds round it, and stays" {
  yard = yard_after(:apple, [aim_of(45, 26, 8)])
  expect yard.scores == [Score { holder: :branch(0), branch: 0, worth: 1, coils: 3 }]
  expect crossings_over(yard.snakes[0].body.beads, yard.branches[0].center) == 4
}

test "coils earn their bonus on every branch of every perch" {
  (perch, branch, next, worth, coils) = each(
    (Perch.apple, 0, aim_of(35, 81, 19), 1, 2),
    (Perch.apple, 1, aim_of(70, 79, -19), 2, 2),
    (Perch.apple, 2, aim_of(54, 73, 0), 3, 3),
    (Perch.willow, 0, aim_of(25, 71, -14), 1, 3),
    (Perch.willow, 1, aim_of(32, 92, -3), 2, 3),
    (Perch.willow, 2, aim_of(61, 52, 4), 2, 2),
    (Perch.willow, 3, aim_of(66, 84, 5), 4, 2),
    (Perch.oak, 0, aim_of(28, 82, -2), 1, 3),
    (Perch.oak, 1, aim_of(69, 61, 5), 2, 2),
    (Perch.oak, 2, aim_of(48, 53, 8), 3, 3),
    (Perch.oak, 3, aim_of(65, 77, 4), 4, 3),
    (Perch.oak, 4, aim_of(66, 75, 17), 5, 2),
  )
  yard = yard_after(perch, [next])
  score = yard.scores[0]
  expect score.branch == branch and score.worth == worth and score.coils == coils
  expect crossings_over(yard.snakes[0].body.beads, yard.branches[branch].center) == coils + 1
}

// The second is hooked over a branch by its neck, and the first holds its tail out to one side.
test "a snake that's only draped has no coil, though its far end is pulled round below" {
  yard = yard_after(:oak, [aim_of(60, 65, 17), aim_of(53, 41, 13)])
  expect crossings_over(yard.snakes[1].body.beads, yard.branches[2].center) == 1
  expect yard.scores[1] == Score { holder: :branch(2), branch: 2, worth: 3, coils: 0 }
}

test "a snake that falls short lies on the lawn, and scores nothing" {
  yard = yard_after(:apple, [aim_of(20, 0, 0)])
  expect yard.scores == [Score { holder: :lawn, branch: none, worth: 0, coils: 0 }]
  expect yard.snakes[0].state == :fallen
}

test "a snake that nothing comes near stays exactly where it is" {
  alone = yard_after(:apple, [aim_of(45, 26, 8)])
  later = yard_after(:apple, [aim_of(45, 26, 8), aim_of(20, 0, 0)])
  expect later.snakes[0].body == alone.snakes[0].body and points(later) == [4, 0]
}

test "a later snake can lie over the first, and scores for the branch beneath them both" {
  yard = yard_after(:apple, [aim_of(45, 26, 8), aim_of(45, 30, 0)])
  expect yard.scores[1] == Score { holder: :snake(0), branch: 0, worth: 1, coils: 1 }
}

test "a later snake can hang from the first by its jaws, without touching any branch" {
  yard = yard_after(:apple, [aim_of(55, 66, 8), aim_of(55, 50, 6)])
  expect yard.snakes[1].bite?.snake == 0
  expect yard.scores[1] == Score { holder: :snake(0), branch: 2, worth: 3, coils: 0 }
  expect yard.snakes[1].body.beads.all(bead => distance(bead, yard.branches[2].center) > 12.0)
}

test "a later snake can unwind the first" {
  expect yard_after(:apple, [aim_of(45, 26, 8)]).scores[0].coils == 3
  yard = yard_after(:apple, [aim_of(45, 26, 8), aim_of(45, 26, 8)])
  expect yard.scores[0].coils == 2
  expect crossings_over(yard.snakes[0].body.beads, yard.branches[0].center) == 3
}

test "a later snake can knock the first to the lawn" {
  expect points(yard_after(:apple, [aim_of(45, 26, -12)])) == [1]
  expect points(yard_after(:apple, [aim_of(45, 26, -12), aim_of(45, 20, 12)])) == [0, 0]
}

// How far the latest snake's underside is above the lawn.
fn clearance(yard: Yard) -> F64 {
  beads = yard.snakes[yard.snakes.size - 1].body.beads
  List.filled_by(beads.size, i => beads[i].y - radii[i]).min() else panic("it has no beads")
}

test "the lawn is first touched as the latest snake reaches it, and that isn't forgotten" {
  (next, seconds) = each((aim_of(80, 0, 0), 1.65), (aim_of(70, 61, 0), 2.4))
  var yard = Yard(Perch.apple.original_branches())
  if each(false, true) { toss_to_rest(edit yard, aim_of(20, 0, 0)) }
  yard.toss(next)
  while not yard.landing.has_touched_lawn {
    expect clearance(yard) > 0.0
    yard.tick()
  }

  expect clearance(yard) < 0.1 and yard.seconds_since_toss().is_near(seconds, 0.05)
  while not yard.is_at_rest() {
    yard.tick()
    expect yard.landing.has_touched_lawn
  }
}

test "a snake that stays in the tree hasn't touched the lawn, though it knocks another there" {
  yard = yard_after(:apple, [aim_of(45, 26, -12), aim_of(28, 36, -12)])
  expect yard.snakes[0].state == :fallen
    and points(yard) == [0, 1]
    and not yard.landing.has_touched_lawn
}

test "a later snake lands where a fallen one lies, as if it weren't there" {
  alone = yard_after(:apple, [aim_of(20, 0, 0)]).snakes[0].body
  yard = yard_after(:apple, [aim_of(20, 0, 0); 2])
  expect yard.snakes[0].body == alone and yard.snakes[1].body == alone
}

// In both, a snake falls with its jaws on one that's still in play.
test "no jaws join a fallen snake to another" {
  yard = each(yard_after(:willow, [aim_of(43, 43, 2); 5]), yard_after(:oak, half_hung))
  expect yard.snakes.any(snake => snake.state == :fallen)
  for snake in yard.snakes {
    prey = snake.bite else continue
    expect snake.state != :fallen and yard.snakes[prey.snake].state != :fallen
  }
}

test "a heap of snakes on the lawn sinks and falls to the last one, and no later toss moves it" {
  var yard = yard_after(:willow, [aim_of(43, 43, 2); 5])
  expect yard.snakes.all(snake => snake.state == :fallen) and points(yard) == [0; 5]

  heap = copy yard.snakes
  toss_to_rest(edit yard, aim_of(20, 30, 0))
  expect yard.snakes.all(snake => snake.state == :fallen) and points(yard) == [0; 6]
  for i in 0..5 { expect yard.snakes[i].body == heap[i].body }
}

// The third snake trails from the second's jaws to the lawn, and the fifth falls on its low end.
const half_hung: List<Aim> = [
  aim_of(39, 63, -11), aim_of(53, 32, 5), aim_of(44, 14, 24), aim_of(29, 88, -23),
  aim_of(76, 38, 3),
]

test "a fallen snake doesn't score when the one that it fell on does, then or later" {
  var yard = yard_after(:oak, half_hung)
  expect yard.snakes[4].state == :fallen and points(yard) == [5, 2, 1, 0, 0]
  toss_to_rest(edit yard, aim_of(17, 17, 4))
  expect yard.snakes[4].state == :fallen and points(yard) == [5, 2, 1, 0, 0, 0]
}

// The first hangs from the second by its jaws, and the third falls on the end that it trails.
test "the weight of a fallen snake doesn't take away the points of one that hangs" {
  yard = yard_after(:apple, [aim_of(42, 51, 9), aim_of(42, 61, 8), aim_of(42, 50, 6)])
  expect yard.snakes[0].bite?.snake == 1 and yard.snakes[2].state == :fallen
  expect points(yard) == [2, 2, 0]
}

test "a snake that lands on one as it falls isn't left in the air above the lawn" {
  yard = yard_after(:willow, [aim_of(49, 37, -18), aim_of(52, 66, 19)])
  expect yard.snakes.all(snake => snake.state == :fallen)
}

// Five snakes make a chain from the lowest branch, and the last lies on the part that trails.
test "a snake that lies flat on the lawn scores nothing, even on top of one that scores" {
  yard = yard_after(:apple, [
    aim_of(42, 49, 6), aim_of(42, 49, 9), aim_of(42, 51, 12), aim_of(42, 56, 11),
    aim_of(42, 52, 10), aim_of(42, 56, 10),
  ])
  expect yard.snakes[5].body.beads.all(bead => bead.y < 45.0)
  expect yard.scores[5].points() == 0 and yard.snakes[5].state == :fallen
}

// Scores snakes that are in the air, and have come to rest with these lifts.
fn scores_with(lifts: [Lifts]) -> List<Score> {
  var yard = Yard(Perch.apple.original_branches())
  yard.snakes = lifts.map(own => Snake { ..Snake.thrown(Aim {}, yard.branches), lifts: own })
  yard.come_to_rest()
  yard.scores
}

test "a ring of three snakes scores for the branch that lifts one of them, in any order" {
  (first, second, third) = each((0, 1, 2), (0, 2, 1), (1, 0, 2), (1, 2, 0), (2, 0, 1), (2, 1, 0))
  var lifts = List.filled(3, Lifts.zero(3, 3))
  lifts[first].branches[1] = 3.0
  for (lifted, lifter, lift) in [(first, second, 4.0), (second, third, 5.0), (third, first, 6.0)] {
    lifts[lifted].snakes[lifter] = lift
    lifts[lifter].snakes[lifted] = -lift
  }

  scores = scores_with(lifts)
  expect scores.all(score => score.branch == 1 and score.points() == 2)
  expect scores[first].holder == :branch(1)
}

// The lifts are small whole numbers, so that they often tie. Nothing touches the lawn.
fn random_lifts(edit rng: Rng) -> List<Lifts> {
  count = rng.between(3, 6)
  var lifts = List.filled(count, Lifts.zero(3, count))
  for i in 0..count {
    if rng.below(3) == 0 { lifts[i].branches[rng.below(3)] = F64(rng.between(1, 3)) }
    for other in 0..i {
      lift = F64(rng.between(-6, 6))
      (lifts[i].snakes[other], lifts[other].snakes[i]) = (lift, -lift)
    }
  }

  lifts
}

// Whether each snake is lifted by a branch, at least in part, or by a snake that is, and so on.
fn are_all_borne(lifts: [Lifts]) -> Bool {
  var borne = lifts.map(own => own.branches.any(lift => lift > 0.0))
  for _ in lifts {
    for i, own in lifts {
      for other, lift in own.snakes {
        if lift > 0.0 and borne[other] { borne[i] = true }
      }
    }
  }

  not borne.has(false)
}

fn greatest_lifter(own: Lifts) -> Holder {
  all = own.branches + own.snakes
  at = all.find(all.max() else 0.0) else panic("nothing lifts it")
  if at < 3 { :branch(at) } else { :snake(at - 3) }
}

// The snakes that make a ring with this one, in the order thrown. It's empty if there's no ring.
fn ring_with(snake: Size, holders: [Holder]) -> List<Size> {
  var ring: List<Size> = [snake]
  while holders[ring[ring.size - 1]] is :snake(next) {
    if next == snake { return ring.sorted() }
    if ring.has(next) { break }
    ring.push(next)
  }

  []
}

test "in any tangle that branches bear, every snake scores, and only a ring changes a holder" {
  var rng = random.new(7), broken = 0
  for _ in 0..10_000 {
    lifts = random_lifts(edit rng)
    if not are_all_borne(lifts) { continue }
    scores = scores_with(lifts)
    expect scores.all(score => score.branch is not none)

    // The rules say just where a ring is broken if a branch lifts some snake in it.
    greatest = lifts.map(greatest_lifter)
    by_branch = lifts.map(own => own.branches.max() else 0.0)
    breaks = List.filled_by(lifts.size, i => ring_with(i, greatest).max_by(j => by_branch[j]))
    if breaks.any(at => at is some(i) and by_branch[i] == 0.0) { continue }
    for i, score in scores {
      expect (score.holder != greatest[i]) == (breaks[i] == i)
      if breaks[i] == i { broken += 1 }
    }
  }

  expect broken > 500
}

pub fn furthest_move(from: [Snake], to: [Snake]) -> F64 {
  var furthest = 0.0
  for i, snake in from {
    for bead, at in snake.body.beads {
      furthest = max(furthest, distance(at, to[i].body.beads[bead]))
    }
  }

  furthest
}

// One coils, one is only draped, one swings from another by its jaws, and one slides off.
const swingers: List<List<Aim>> = [
  [aim_of(45, 26, 8)],
  [aim_of(45, 26, -12)],
  [aim_of(55, 66, 8), aim_of(55, 50, 6)],
  [aim_of(45, 26, -12), aim_of(45, 20, 12)],
]

test "snakes are scored only once they've stopped moving" {
  var yard = Yard(Perch.apple.original_branches())
  for next in each(swingers) {
    var earlier = copy yard
    toss_to_rest(edit yard, next)
    earlier.toss(next)
    while earlier.seconds_since_toss() < yard.seconds_since_toss() - 0.25 { earlier.tick() }
    expect furthest_move(earlier.snakes, yard.snakes) <= 0.25
    expect earlier.scores.size == yard.scores.size - 1
  }
}

// Wakes every snake that's in play, as a near miss would, and lets them come to rest again.
pub fn after_waking(take yard: Yard) -> Yard {
  var later = yard
  for edit snake in later.snakes {
    if snake.state == :asleep { snake.state = :awake }
  }

  later.tangle = Tangle()
  later.ticks_since_toss = 0
  later.start_watching()
  tick_to_rest(edit later)
  later
}

test "snakes that have been scored would stay put, and score the same, if the physics ran on" {
  yard = yard_after(:apple, each(swingers))
  var later = copy yard
  for _ in 0..8 {
    later = after_waking(later)
    expect furthest_move(yard.snakes, later.snakes) < 1.0 and points(later) == points(yard)
  }
}

// At 2.75 seconds and at 3, its head is at the same point of its swing.
test "a snake isn't scored in the middle of a swing" {
  yard = yard_after(:apple, [aim_of(60, 26, 4)])
  expect furthest_move(yard.snakes, after_waking(yard).snakes) < 1.0
}

type Beat = Int where 1 <= it <= 120

test "a snake that rocks by a fifth of a link isn't at rest, whatever its rhythm" (
  ticks_each_way: Beat,
  head_start: Beat,
) {
  var yard = Yard([])
  yard.toss(aim_of(80, 0, 0))
  speed = 1.0 / (F64(ticks_each_way) * tick_seconds)
  for tick in 0..ticks_per_second {
    is_outward = (tick + head_start) / ticks_each_way % 2 == 0
    tick_at(edit yard, if is_outward { speed } else { -speed })
  }

  expect not yard.is_at_rest()
}

// Has the first snake slide sideways for a tick. The upward part makes up for its fall.
fn tick_at(edit yard: Yard, speed: F64) {
  for edit bead in yard.snakes[0].rope.beads {
    bead.velocity = point(speed, 2.5 * gravity * step_seconds)
  }

  yard.tick()
}

test "a tangle that still trembles after twelve seconds is soon taken to be at rest" {
  expect yard_after(:apple, [aim_of(61, 55, -16), aim_of(67, 53, -8)]).seconds_since_toss() == 14.5
}

test "after twelve seconds, the creep that passes for rest doubles each second" {
  (speed, seconds) = each((1.1, 12.25), (3.6, 14.0), (30.0, 17.0))
  var yard = Yard([])
  yard.toss(aim_of(80, 0, 0))
  while not yard.is_at_rest() { tick_at(edit yard, speed) }
  expect yard.seconds_since_toss() == seconds
}

test "a toss ends within 24 seconds, even if its snake is kept flying to and fro" {
  var yard = Yard([])
  yard.toss(aim_of(80, 100, 0))
  for tick in 0..24 * 480 {
    velocity = point(if (tick + 240) / 480 % 2 == 0 { 2300.0 } else { -2300.0 }, 10.0)
    for edit bead in yard.snakes[0].rope.beads { bead.velocity = velocity }
    yard.tick()
  }

  expect yard.is_at_rest() and yard.seconds_since_toss() > 20.0
}

test "a snake whose move is refused stays where it was, and then carries on" {
  var yard = Yard(Perch.apple.original_branches())
  yard.toss(aim_of(80, 0, 8))
  for _ in 0..100 { yard.tick() }
  pose = copy yard.snakes[0].body
  yard.snakes[0].rope.beads[20].at.x += each(300.0, F64.nan())
  yard.tick()
  expect yard.snakes[0].refused_moves == 1 and yard.snakes[0].body == pose
  tick_to_rest(edit yard)
  expect yard.snakes[0].refused_moves == 1 and yard.snakes[0].state == :fallen
}

// The first three were once refused again and again, until the snake seemed to be at rest in the
// air.
test "a lone toss that has a move refused has only one, and ends on the lawn" {
  yard = each(
    yard_after(:apple, [aim_of(52, 45, -6)]),
    yard_after(:apple, [aim_of(19, 93, -12)]),
    yard_after(:apple, [aim_of(23, 69, -10)]),
    yard_after(:apple, [aim_of(43, 51, -6)]),
    yard_after(:willow, [aim_of(44, 51, 5)]),
  )
  expect yard.snakes[0].refused_moves == 1 and yard.snakes[0].state == :fallen
}

test "a refused move slows a flying snake a little, and doesn't stop it dead" {
  // At 60° and a speed of 500, it goes 25 across in a tenth of a second, which is 48 ticks.
  var yard = Yard([])
  yard.toss(aim_of(60, 0, 8))
  for _ in 0..480 { yard.tick() }
  yard.snakes[0].rope.beads[20].at.x = F64.nan()
  yard.tick()
  from = center_of_mass(yard.snakes[0].body.beads)
  for _ in 0..48 { yard.tick() }
  gone = center_of_mass(yard.snakes[0].body.beads) - from
  expect yard.snakes[0].refused_moves == 1 and gone.x.is_near(20.0, 0.1) and gone.y < -15.0
}

// The Body keeps the rules whatever the physics does. This checks that the physics doesn't lean on
// that, by being refused or by never settling.
fn expect_a_clean_toss(edit yard: Yard, next: Aim) {
  toss_to_rest(edit yard, next)
  expect yard.seconds_since_toss() <= 12.0
  for i, snake in yard.snakes {
    expect snake.refused_moves == 0
    if snake.body.beads.all(bead => bead.y > 50.0) { expect yard.scores[i].branch is not none }
    if snake.is_low() { expect yard.scores[i].points() == 0 }
  }
}

test "the wildest tosses come cleanly to rest" {
  var yard = Yard(Perch.oak.original_branches())
  expect_a_clean_toss(edit yard, aim_of(each(15, 80), each(0, 100), each(-24, 24)))
}

test "six snakes tossed at one spot come cleanly to rest" {
  set_time_limit(120s)
  var yard = Yard(each(Perch.apple, Perch.willow, Perch.oak).original_branches())
  for i in 0..6 { expect_a_clean_toss(edit yard, aim_of(55, 55 + i, 6 - i)) }
}
