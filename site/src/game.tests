import ./toss_helpers { aim_of, high_miss, low_coil, take_turn, take_turns }

// On the apple tree, `low_coil` is worth 1 + 3 coils, and this one 3 + 3.
const high_coil = aim_of(55, 68, 8)

test "points are at stake until the sixth snake is still, and then they're banked" {
  var game = Game(false, 1)
  take_turns(edit game, [low_coil, high_coil, high_miss, high_miss, high_miss])
  expect game.at_stake() == Tally { gold: 4, berry: 6 } and game.card.banked() == Tally {}
  take_turn(edit game, high_miss)
  expect game.at_stake() == Tally {} and game.card.banked() == Tally { gold: 4, berry: 6 }
  expect game.phase == :round_over
}

test "the last toss of a round can take away the points of the first" {
  var game = Game(false, 1)
  take_turns(edit game, [aim_of(45, 26, -12), high_miss, high_miss, high_miss, high_miss])
  expect game.at_stake().gold == 1
  take_turn(edit game, aim_of(45, 20, 12))
  expect game.card.rounds == [Tally {}]
}

test "the leader starts the next round, and level sides swap" {
  for (first, second, starter) in [
    (low_coil, high_miss, Side.gold),
    (high_miss, low_coil, Side.berry),
    (high_miss, high_miss, Side.berry),
  ] {
    var game = Game(false, 1)
    take_turns(edit game, [first, second, high_miss, high_miss, high_miss, high_miss])
    game.start_next_round()
    expect game.next_thrower() == starter
  }
}

test "someone who plays alone throws every snake" {
  var game = Game(true, 1)
  take_turns(edit game, [low_coil, high_coil, high_miss, high_miss, high_miss, high_miss])
  expect game.card.banked() == Tally { gold: 10 }
}

test "a game is three rounds at its garden's perches, and takes no toss or new round out of turn" {
  garden = each(1, 42, 100)
  var game = Game(false, garden)
  for perch in Perch.all {
    game.toss(high_miss)
    game.start_next_round()
    expect game.perch == perch and game.yard.branches == branches_in(garden, perch)
    take_turns(edit game, [high_miss; 9])
    expect game.yard.snakes.size == 6
    game.start_next_round()
  }

  expect game.phase == :game_over and game.card.rounds.size == 3
}

test "a toss that's played out from any moment ends just as one that's ticked through" {
  // These miss, knock the first snake down, and graze the lawn but score.
  (aim, is_miss) = each((high_miss, true), (aim_of(45, 20, 12), true), (aim_of(18, 37, -15), false))
  var game = Game(false, 1)
  expect not game.has_missed()
  take_turns(edit game, [aim_of(45, 26, -12), high_miss])
  game.toss(aim)
  var endings = List<Game>()
  while game.phase == :moving {
    expect not game.has_missed()
    if game.yard.ticks_since_toss % 700 == 0 { endings.push(game.played_out()) }
    game.tick()
  }

  expect endings.size > 1 and endings.all(ending => ending == game)
  expect game.yard.landing.has_touched_lawn and game.has_missed() == is_miss
}
