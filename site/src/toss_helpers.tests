// Aims and steps that the tests share, for tosses that are made without the page. The steps go tick
// by tick, and must never call `played_out` or the umpire, which are compared with them.
import ./game { Game }
import ./physics/aim { Aim, Degrees, Power, Tumble }
import ./physics/yard { Yard }
import ./rules/perch { Perch }

pub fn aim_of(degrees: Degrees, power: Power, tumble: Tumble) -> Aim {
  Aim { degrees, power, tumble }
}

// On garden 1's apple tree, this coils three times round the 1.
pub const low_coil = aim_of(45, 26, 8)

// These fall short of every tree. The first goes almost straight up, and the second skims the lawn.
pub const high_miss = aim_of(80, 0, 0)
pub const low_miss = aim_of(15, 0, 0)

pub fn tick_to_rest(edit yard: Yard) {
  while not yard.is_at_rest() { yard.tick() }
}

pub fn toss_to_rest(edit yard: Yard, next: Aim) {
  yard.toss(next)
  tick_to_rest(edit yard)
}

// One of garden 1's trees, after these tosses.
pub fn yard_after(perch: Perch, aims: [Aim]) -> Yard {
  var yard = Yard(perch.original_branches())
  for next in aims { toss_to_rest(edit yard, next) }
  yard
}

pub fn take_turn(edit game: Game, next: Aim) {
  game.toss(next)
  while game.phase == :moving { game.tick() }
}

pub fn take_turns(edit game: Game, aims: [Aim]) {
  for next in aims { take_turn(edit game, next) }
}
