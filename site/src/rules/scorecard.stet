// Whose turn it is, and who is winning.
import json { Json }
import ./scoring { Score }

pub const round_count = 3
pub const tosses_per_round = 6

// The sides go by the color of their snakes' bands. Someone who plays alone is gold.
pub type Side = gold | berry
pub Side is Json

pub table Side.other(self) -> Side {
  :gold  => :berry
  :berry => :gold
}

pub data Tally { gold: Int = 0, berry: Int = 0 }
pub Tally is Json

pub fn Tally.of(self, side: Side) -> Int {
  if side == :gold { @gold } else { @berry }
}

pub fn Tally.leader(self) -> Side? {
  claim every side: Side { (result == side) == (@of(side) > @of(side.other())) }

  if @gold > @berry { :gold } else if @berry > @gold { :berry } else { none }
}

// `rounds` has only those that have ended, so it holds the points that are safe.
pub type Scorecard {
  pub readonly is_solo: Bool,
  pub readonly rounds: List<Tally> = [],
  pub readonly starter: Side = :gold,
}
  claim @rounds.size <= round_count
  claim every round in @rounds { round.gold >= 0 and round.berry >= 0 }
  claim if @is_solo {
    every round in @rounds { round.berry == 0 }
  }
  claim if @rounds.is_empty() { @starter == :gold }

pub Scorecard is Json

pub fn Scorecard.new(is_solo: Bool) -> Scorecard { Scorecard { is_solo } }

pub fn Scorecard.is_complete(self) -> Bool { @rounds.size == round_count }

pub fn Scorecard.banked(self) -> Tally {
  Tally { gold: @rounds.sum(round => round.gold), berry: @rounds.sum(round => round.berry) }
}

// Who makes a toss of this round, counting from 0.
pub fn Scorecard.thrower(self, toss: Size) -> Side {
  if @is_solo { :gold } else if toss % 2 == 0 { @starter } else { @starter.other() }
}

pub proof fn sides_take_turns(card: Scorecard, toss: Size) {
  require not card.is_solo, toss + 1 < tosses_per_round
  claim card.thrower(0) == card.starter
  claim card.thrower(toss) != card.thrower(toss + 1)
}

// What this round's snakes are worth to each side. A snake's points go to whoever threw it, even if
// it hangs from the other side's.
pub fn Scorecard.tally(self, scores: [Score]) -> Tally {
  claim every side: Side {
    result.of(side) == range_list(0, scores.size)
      .sum(i => if @thrower(i) == side { scores[i].points() } else { 0 })
  }

  claim result.gold + result.berry == scores.sum(score => score.points())

  var tally = Tally {}
  for i, score in scores {
    if @thrower(i) == :gold { tally.gold += score.points() } else { tally.berry += score.points() }
  }

  tally
}

// Makes a round's points safe. The last toss is the best one to have, so the leader starts the next
// round. If the sides are level, they swap.
pub fn Scorecard.bank(edit self, scores: [Score]) {
  require not @is_complete(), scores.size == tosses_per_round
  claim @rounds == old @rounds + [old @tally(scores)]
  claim @is_solo == old @is_solo
  claim every side: Side {
    @banked().of(side) == (old @banked()).of(side) + (old @tally(scores)).of(side)
  }

  // The side that's behind always gets the last toss.
  claim @banked().of(@starter) >= @banked().of(@starter.other())
  claim if @banked().gold == @banked().berry { @starter != old @starter }

  @rounds.push(@tally(scores))
  @starter = @banked().leader() else @starter.other()
}
