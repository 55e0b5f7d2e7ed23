import random
import ./gardens { Garden }
import ./rival
import ./toss_helpers { aim_of, low_coil, low_miss, take_turn, take_turns }

fn checkpoint_of(game: Game) -> Checkpoint {
  Checkpoint {
    mode: :friends,
    rivals_seed: 1,
    game,
    news: "Gold’s toss.",
    tossed_aims: [low_coil, Aim {}],
  }
}

// Robin aims at the other side's snakes, so these games are full of tangles, bites and falls.
test "a game that's read back before every step goes exactly as one that never is" {
  set_time_limit(180s)
  seed = each(0..11)
  garden: Garden = if seed < 8 { 1 } else { seed * 10 }
  var rng = random.new(seed), game = Game(false, garden), reloaded = Game(false, garden)
  while game.phase != :game_over {
    if game.phase == :round_over {
      game.start_next_round()
      reloaded.start_next_round()
    } else {
      aim = rival.choose(game, edit rng)
      take_turn(edit game, aim)
      take_turn(edit reloaded, aim)
    }

    reloaded = read(write(checkpoint_of(reloaded)))?.game else panic("a true game was refused")
    expect reloaded.garden == garden
    expect reloaded.card == game.card and reloaded.phase == game.phase
    expect reloaded.throwers == game.throwers and reloaded.yard.scores == game.yard.scores
    for i, snake in game.yard.snakes {
      again = reloaded.yard.snakes[i]
      expect again.body == snake.body and again.state == snake.state and again.bite == snake.bite
    }
  }
}

// Gold has banked 4 at the apple tree. At the willow, Berry's snake hangs from Gold's by its jaws.
fn sample() -> Text {
  var game = Game(false, 1)
  take_turn(edit game, low_coil)
  take_turns(edit game, [low_miss; 5])
  game.start_next_round()
  take_turns(edit game, [aim_of(61, 52, 4); 2])
  write(checkpoint_of(game))
}

test "a text that's cut short, or has any one digit changed, is refused" {
  text = sample()
  expect read(text) is not none
  for at in 0..text.size by 23 {
    expect read(text.first_bytes(at)) is none
    if not text[at].is_digit() { continue }
    digit = if text[at] == '1' { 2 } else { 1 }
    expect read("{text[..at]}{digit}{text[at + 1..]}") is none
  }
}

test "a game that breaks the rules is refused, even with the right checksum" {
  body = sample().cut(' ').1 else panic("there's no checksum")
  expect read(with_checksum(body)) is not none
  origin = `{"x":0,"y":0}`
  for (honest, forged) in [
    (`"mode":"friends"`, `"mode":"solo"`),
    (`"garden":1`, `"garden":2`),
    (`"garden":1`, `"garden":0`),
    (`"garden":1`, `"garden":101`),
    (`"perch":"willow"`, `"perch":"oak"`),
    (`"phase":"aiming"`, `"phase":"round_over"`),
    (`"gold":4`, `"gold":49`),
    (`"gold":4`, `"gold":-4`),
    (`"berry":0`, `"berry":9223372036854775807`),
    (`"berry":0`, `"berry":5`),
    (`"rounds":[`, `"rounds":[{"gold":4,"berry":0},`),
    (`["gold","berry"]`, `["gold","gold"]`),
    (`"worth":2,"coils":2`, `"worth":4,"coils":2`),
    (`"worth":2,"coils":2`, `"worth":2,"coils":3`),
    (`"holder":{"snake":0}`, `"holder":{"snake":7}`),
    (`"state":"asleep"`, `"state":"awake"`),
    (`"bead":37`, `"bead":41`),
    (`"beads":[{"x":`, `"beads":[{"x":1`),
    (
      `"rope":{"beads":[`,
      "\"rope\":\{\"beads\":[\{\"at\":{origin},\"was\":{origin},\"velocity\":{origin}},",
    ),
    (`"degrees":45`, `"degrees":81`),
  ] {
    expect body.contains(honest) and read(with_checksum(body.replace(honest, forged))) is none
  }
}

test "a game is refused in the middle of a toss, or with a toss after its round's last" {
  var game = Game(false, 1)
  game.toss(low_coil)
  expect read(write(checkpoint_of(game))) is none
  take_turns(edit game, [low_miss; 6])
  expect read(write(checkpoint_of(game))) is not none
  expect read(write(Checkpoint { ..checkpoint_of(game), toss: low_coil })) is none
}

// The page wrote this before there were gardens, after 54 58 6, 42 66 8 and 45 26 8 for two
// players.
pub const game_before_gardens: Str = embed "golden/game_before_gardens.txt"

test "a game that was kept before there were gardens goes on in garden 1" {
  var game = read(game_before_gardens)?.game else panic("it was refused")
  expect game.garden == 1 and game.at_stake() == Tally { gold: 8, berry: 4 }
  take_turns(edit game, [aim_of(45, 30, 0), aim_of(55, 60, 5), aim_of(54, 58, 6)])
  expect game.card.rounds == [Tally { gold: 11, berry: 9 }]
}
