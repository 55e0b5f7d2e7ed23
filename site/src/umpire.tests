import random { Rng }
import ./pacing { time_for_running_ahead }
import ./physics/aim { Aim }

// Plays a toss at sixty frames a second, with a worker that answers at some frame, or never.
// Returns how many frames were shown after the one in which the snake touched the lawn. The clock
// stands still, so a frame with any time to spare has all that it wants.
fn frames_on_lawn(edit game: Game, answer_at: Int?, to_spare: Duration) -> Int {
  answer = game.played_out()
  var ahead = copy game, frame = 0, on_lawn = 0
  while game.phase == :moving {
    if game.yard.landing.has_touched_lawn { on_lawn += 1 }
    if answer_at == frame { ahead = copy answer }
    for _ in 0..8 { game.tick() }
    call_any_miss(edit game, edit ahead, Clock.monotonic() + to_spare)
    frame += 1
  }

  on_lawn
}

// Low tosses often touch the lawn, and tangle on the lowest branch.
fn low_aim(edit rng: Rng) -> Aim {
  Aim { degrees: rng.between(15, 55), power: rng.between(0, 45), tumble: rng.between(-24, 24) }
}

test "a round goes as if no miss were called, whenever the worker answers, on any device" {
  set_time_limit(180s)
  var rng = random.new(3), misses = 0, spoilers = 0, survivors = 0
  for _ in 0..10 {
    var game = Game(false, 1)
    while game.phase == :aiming {
      before = copy game.yard.scores
      game.toss(
        if before.is_empty() {
          Aim { degrees: 45, power: 26, tumble: -12 }
        } else {
          low_aim(edit rng)
        }
      )

      // This one is watched to the end, a frame at a time.
      var watched = copy game, flying = 0, slithering = 0
      while watched.phase == :moving {
        if watched.yard.landing.has_touched_lawn { slithering += 1 } else { flying += 1 }
        for _ in 0..8 { watched.tick() }
      }

      is_miss =
        watched.yard.landing.has_touched_lawn and watched.yard.scores[before.size].points() == 0
      for answer_at in [some(0), some(rng.below(200)), none] {
        var called = copy game
        frames = frames_on_lawn(edit called, answer_at, time_for_running_ahead)
        expect called == watched
        if not is_miss {
          expect frames == slithering
        } else {
          expect frames <= if answer_at == 0 { 0 } else { 15 }
        }

        // With no time to spare, a miss is shown until the very frame in which the worker answers.
        called = copy game
        shown = frames_on_lawn(edit called, answer_at, 0ms)
        expect called == watched
        expect shown
          == if is_miss and answer_at is some(frame) {
            (frame + 1 - flying).clamp(0, slithering)
          } else {
            slithering
          }
      }

      if is_miss { misses += 1 } else if slithering > 0 { survivors += 1 }
      if is_miss and watched.yard.scores[..before.size] != before { spoilers += 1 }
      game = watched
    }
  }

  expect misses >= 20 and spoilers >= 3 and survivors >= 1
}
