// A whole game in one garden: three rounds, each on a perch of its own.
import json { Json }
import ./gardens { Garden, branches_in }
import ./physics/aim { Aim }
import ./physics/snake { moved_safely, one_was_thrown }
import ./physics/yard { Yard, ticks_per_second }
import ./rules/perch { Perch }
import ./rules/scorecard { Scorecard, Side, Tally, tosses_per_round }

pub type Phase = aiming | moving | round_over | game_over
pub Phase is Json

pub type Game {
  pub readonly card: Scorecard,

  // A game that was kept before there were gardens doesn't name one.
  pub readonly garden: Garden = 1,
  pub readonly perch: Perch = :apple,
  pub readonly yard: Yard = Yard(Perch.apple.original_branches()),
  pub readonly phase: Phase = :aiming,

  // Who threw each snake in the yard.
  pub readonly throwers: List<Side> = [],
}
  // The snakes meet the branches of the perch that's shown, in the game's own garden.
  claim @yard.branches == branches_in(@garden, @perch)
  // The players wait only while a snake is moving, and no toss takes more than 24 seconds.
  claim (@phase == :moving) == not @yard.is_at_rest()
  claim if @phase == :moving { 0 <= @yard.ticks_since_toss < 24 * ticks_per_second }
  // A round is six snakes, and each one's points go to the side that threw it.
  claim @throwers.size == @yard.snakes.size
  claim match @phase {
    :aiming => @throwers.size < 6
    :moving => @throwers.size <= 6
    :round_over | :game_over => @throwers.size == 6
  }
  claim if @phase is :aiming | :moving {
    every toss, side in @throwers { side == @card.thrower(toss) }
  }
  // A game is three rounds, one at each perch in turn.
  claim @card.rounds.size == Int(@perch) + if @phase is :aiming | :moving { 0 } else { 1 }
  claim (@phase == :game_over) == (@card.rounds.size == 3)
  // A round that has just ended banked as many points as its snakes have.
  claim if @phase is :round_over | :game_over {
    @card.rounds[Int(@perch)].gold + @card.rounds[Int(@perch)].berry
      == @yard.scores.sum(score => score.points())
  }

pub Game is Json

pub fn Game.new(is_solo: Bool, garden: Garden) -> Game {
  claim result.garden == garden

  Game { card: Scorecard(is_solo), garden, yard: Yard(branches_in(garden, :apple)) }
}

pub fn Game.round_number(self) -> Int { Int(@perch) + 1 }

pub fn Game.next_thrower(self) -> Side { @card.thrower(@throwers.size) }

// Who made a toss of this round, or is going to.
pub fn Game.thrower_of(self, toss: Size) -> Side { @throwers.get(toss) else @card.thrower(toss) }

// The points that are on the perch, and could still be knocked off it.
pub fn Game.at_stake(self) -> Tally {
  if @phase is :aiming | :moving { @card.tally(@yard.scores) } else { Tally {} }
}

// Does nothing unless it's time for a toss.
pub fn Game.toss(edit self, aim: Aim) {
  claim if old @phase != :aiming { identical(self, old self) }
  claim if old @phase == :aiming { one_was_thrown(old @yard.snakes, @yard.snakes) }
  claim identical(@card, old @card) and @perch == old @perch and @garden == old @garden

  if @phase != :aiming { return }
  @throwers.push(@next_thrower())
  @yard.toss(aim)  // allow(slow-guard): it looks at five snakes at most, once a toss.
  @phase = :moving
}

pub fn Game.tick(edit self) {
  claim terminates
  claim if old @phase != :moving { identical(self, old self) }
  claim if old @phase == :moving { @yard.ticks_since_toss == old @yard.ticks_since_toss + 1 }
  claim moved_safely(old @yard.snakes, @yard.snakes) and @perch == old @perch
  claim @garden == old @garden

  // No score is safe until the round ends, which is when the last snake and all the rest are still.
  claim if old @phase == :moving and @yard.is_at_rest() and @throwers.size >= tosses_per_round {
    @card.rounds == old @card.rounds + [(old @card).tally(@yard.scores)]
  } else {
    identical(@card, old @card)
  }

  if @phase != :moving { return }
  @yard.tick()
  if not @yard.is_at_rest() { return }
  if @throwers.size < tosses_per_round {
    @phase = :aiming
    return
  }

  @card.bank(@yard.scores)
  @phase = if @card.is_complete() { :game_over } else { :round_over }
}

// The game as it will be when every snake is still. The physics has no chance in it, so this is
// just what ticking on would come to.
pub fn Game.played_out(self) -> Game {
  claim terminates
  claim result.phase != :moving and result.garden == @garden and result.perch == @perch

  // The snake is used up, and only a round's last toss banks it.
  claim result.throwers == @throwers
  claim if @phase == :moving and @throwers.size == tosses_per_round {
    result.card.rounds == @card.rounds + [@card.tally(result.yard.scores)]
  } else {
    identical(result.card, @card)
  }

  var ending = self
  while ending.phase == :moving {
    decreases 24 * ticks_per_second - ending.yard.ticks_since_toss

    ending.tick()
  }

  ending
}

// Whether the latest toss has ended, with no branch to support its snake.
pub fn Game.has_missed(self) -> Bool {
  // No snake is called a miss while it moves, or if it scores. One that has fallen always is.
  claim if result {
    @yard.is_at_rest() and @yard.scores[@throwers.size - 1].points() == 0
  }

  claim if @yard.is_at_rest() and @yard.snakes.last()?.state == :fallen { result }

  @phase != :moving and @yard.scores.last() is some(score) and score.branch is none
}

// Does nothing unless a round has just ended, and there's another to play.
pub fn Game.start_next_round(edit self) {
  claim identical(@card, old @card) and @garden == old @garden

  // The perch never changes under a snake.
  claim if old @phase == :round_over { @yard.snakes.is_empty() } else { identical(self, old self) }

  if @phase != :round_over { return }
  @perch = Perch.all[@card.rounds.size]
  @yard = Yard(branches_in(@garden, @perch))
  @throwers = []
  @phase = :aiming
}
