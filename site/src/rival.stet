// How Robin, the computer's player, chooses a toss. Robin judges an arc as a person would, without
// running the physics, and has an unsteady hand.
import math { pi }
import random { Rng }
import ./game { Game }
import ./physics/aim { Aim, Degrees, hand, most_power }
import ./rules/perch { Branch }
import ./rules/plane { distance }
import ./rules/scorecard { tosses_per_round }

// Robin's luck for a whole game comes from its seed, so no reload can give it another try.
pub fn next_aim(game: Game, seed: u32) -> Aim {
  tosses_made = game.card.rounds.size * tosses_per_round + game.throwers.size
  var rng = random.new(Int(seed) + tosses_made)
  choose(game, edit rng)
}

pub fn choose(game: Game, edit rng: Rng) -> Aim {
  appeals = List.filled_by(game.yard.branches.size, i => appeal(game, i))
  target = rng.weighted(appeals) else panic("a perch has no branches")
  best = aim_at(game.yard.branches[target], game.yard.branches)
  best.nudged(power: rng.between(-8, 8), tumble: rng.between(-2, 2))
}

// Robin likes a rich branch, and one where the other side has points to lose, and spares its own.
fn appeal(game: Game, branch: Size) -> F64 {
  var appeal = F64(game.yard.branches[branch].worth)
  for i, score in game.yard.scores {
    if score.branch != branch { continue }
    appeal *= if game.throwers[i] == game.next_thrower() {
      0.2
    } else {
      1.0 + F64(score.points()) / 6.0
    }
  }

  appeal
}

// Of the arcs through the target, this takes the one that stays furthest from the other branches.
fn aim_at(target: Branch, branches: [Branch]) -> Aim {
  angles: List<Degrees> = [42, 48, 54, 60, 66]
  arcs = angles.map(degrees => arc_through(target, degrees))
  best = arcs.max_by(arc => min(room(arc, target, branches), 110.0) - 5.0 * error_at(arc, target))
    else panic("there are no angles")
  side_on(best, seconds_to(best, target))
}

fn arc_through(target: Branch, degrees: Degrees) -> Aim {
  arcs = List.filled_by(most_power + 1, power => Aim { degrees, power, tumble: 0 })
  arcs.min_by(arc => error_at(arc, target)) else panic("there are no powers")
}

fn seconds_to(aim: Aim, target: Branch) -> F64 { (target.center.x - hand.x) / aim.velocity().x }

// How far the arc is above or below the target as it passes.
fn error_at(aim: Aim, target: Branch) -> F64 {
  distance(aim.center_after(seconds_to(aim, target)), target.center)
}

// How near the arc comes to any other branch on its way.
fn room(aim: Aim, target: Branch, branches: [Branch]) -> F64 {
  var nearest = F64.infinity()
  for step in 0..=30 {
    center = aim.center_after(seconds_to(aim, target) * F64(step) / 30.0)
    for other in branches {
      if other != target { nearest = min(nearest, distance(center, other.center)) }
    }
  }

  nearest
}

// Adds the backspin that has the snake lying across its path after `seconds`. It starts upright, so
// it has to turn as far as its path has, or half a turn more.
fn side_on(aim: Aim, seconds: F64) -> Aim {
  course = aim.center_after(seconds + 0.01) - aim.center_after(seconds)
  turns = (course.y.atan2(course.x) + pi) / (2.0 * pi)
  aim.turning_at(turns / seconds)
}
