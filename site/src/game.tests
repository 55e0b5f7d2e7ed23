// On the apple tree, the first is worth 1 + 3 coils, and the second 3 + 3.
const low_coil = Aim { degrees: 45, power: 26, tumble: 8 }
const high_coil = Aim { degrees: 55, power: 68, tumble: 8 }
const miss = Aim { degrees: 80, power: 0, tumble: 0 }

fn play(edit game: Game, aims: [Aim]) {
  for aim in aims {
    game.toss(aim)
    while game.phase == :moving { game.tick() }
  }
}

test "points are at stake until the sixth snake is still, and then they're banked" {
  var game = Game(false, 1)
  play(edit game, [low_coil, high_coil, miss, miss, miss])
  expect game.at_stake() == Tally { gold: 4, berry: 6 } and game.card.banked() == Tally {}
  play(edit game, [miss])
  expect game.at_stake() == Tally {} and game.card.banked() == Tally { gold: 4, berry: 6 }
  expect game.phase == :round_over
}

test "the last toss of a round can take away the points of the first" {
  var game = Game(false, 1)
  play(edit game, [Aim { degrees: 45, power: 26, tumble: -12 }, miss, miss, miss, miss])
  expect game.at_stake().gold == 1
  play(edit game, [Aim { degrees: 45, power: 20, tumble: 12 }])
  expect game.card.rounds == [Tally {}]
}

test "the leader starts the next round, and level sides swap" {
  for (first, second, starter) in [
    (low_coil, miss, Side.gold),
    (miss, low_coil, Side.berry),
    (miss, miss, Side.berry),
  ] {
    var game = Game(false, 1)
    play(edit game, [first, second, miss, miss, miss, miss])
    game.start_next_round()
    expect game.next_thrower() == starter
  }
}

test "someone who plays alone throws every snake" {
  var game = Game(true, 1)
  play(edit game, [low_coil, high_coil, miss, miss, miss, miss])
  expect game.card.banked() == Tally { gold: 10 }
}

test "a game is three rounds at its garden's perches, and takes no toss or new round out of turn" {
  garden = each(1, 42, 100)
  var game = Game(false, garden)
  for perch in Perch.all {
    game.toss(miss)
    game.start_next_round()
    expect game.perch == perch and game.yard.branches == branches_in(garden, perch)
    play(edit game, [miss; 9])
    expect game.yard.snakes.size == 6
    game.start_next_round()
  }

  expect game.phase == :game_over and game.card.rounds.size == 3
}

test "a toss that's played out from any moment ends just as one that's ticked through" {
  // These miss, knock the first snake down, and graze the lawn but score.
  (aim, is_miss) = each(
    (miss, true),
    (Aim { degrees: 45, power: 20, tumble: 12 }, true),
    (Aim { degrees: 18, power: 37, tumble: -15 }, false),
  )
  var game = Game(false, 1)
  expect not game.has_missed()
  play(edit game, [Aim { degrees: 45, power: 26, tumble: -12 }, miss])
  game.toss(aim)
  var endings = List<Game>()
  while game.phase == :moving {
    expect not game.has_missed()
    if game.yard.ticks_since_toss % 700 == 0 { endings.push(game.played_out()) }
    game.tick()
  }

  expect endings.size > 1 and endings.all(ending => ending == game)
  expect game.yard.has_touched_lawn and game.has_missed() == is_miss
}
