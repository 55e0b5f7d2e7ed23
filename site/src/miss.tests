// Calling a miss as it hits the lawn. The waits add up to the time since Toss was pressed.
import test_tabs { BrowserTab, css, wait }
import ./art/director
import ./checkpoint { Checkpoint }
import ./game { Game }
import ./physics/aim { Aim }
import ./physics/yard { tick_seconds }
import ./rival
import ./page_helpers {
  blank_tab, can_toss, chips, color_of, is_snake, let_go, miss, news, open_game, restore, side_up,
  toss,
}
import ./rules/plane { point }
import ./toss_helpers { high_miss, take_turn }

with test_tabs

// This looks just above the grass, where 80 0 0 comes down.
fn shows_snake_on_lawn(tab: BrowserTab) -> Bool {
  List.filled_by(40, i => point(150.0 + F64(i) * 4.0, 5.0)).any(at => is_snake(color_of(tab, at)))
}

test "a miss is called as it hits the lawn, not before, and only once" {
  set_time_limit(120s)
  tab = open_game()
  tab.set_frame_rate(each(10, 60))
  let_go(tab, 80, 0, 0)
  wait(1400ms)
  expect news(tab) == "" and not can_toss(tab) and not shows_snake_on_lawn(tab)
  tab.click("Toss")

  // It touches at 1.65 seconds, and would slither until 2.9.
  for pause in [500ms, 1500ms] {
    wait(pause)
    expect news(tab) == "Gold’s snake ends on the lawn." and shows_snake_on_lawn(tab)
    expect tab.texts(css(".gold .thrown")) == ["0"] and chips(tab) == ["0"]
    expect side_up(tab) == "Berry" and can_toss(tab)
  }
}

// The last hits a branch, and slips off.
test "a miss is called for someone who plays alone, in any garden" {
  (garden, arc, power, tumble, before, after) = each(
    (1, 70, 61, 0, 2300ms, 2650ms),
    (22, 45, 26, 8, 1300ms, 1800ms),
    (1, 44, 58, -6, 3100ms, 3800ms),
  )
  tab = open_game(mode: "Solo", garden: garden)
  let_go(tab, arc, power, tumble)
  wait(before)
  expect news(tab) == "" and not can_toss(tab)
  wait(after - before)
  expect news(tab) == "Your snake ends on the lawn." and chips(tab) == ["0"] and can_toss(tab)
}

// How long a toss is on the screen before its snake reaches the lawn, if it does.
fn time_to_lawn(before: Game, aim: Aim) -> Duration? {
  var game = copy before, seconds = 0.0
  game.toss(aim)
  while game.yard.snakes[before.throwers.size].body.beads.all(bead => bead.y > 5.5) {
    if game.phase != :moving { return none }
    seconds += tick_seconds / director.pace(game.yard)
    game.tick()
  }

  Duration.from_ms(try (seconds * 1000.0).round().to_int())
}

test "Robin's misses are called too" {
  var game = Game(false, 1)
  take_turn(edit game, high_miss)

  // With this luck, Robin misses its first toss.
  rivals_seed = u32(37)
  flight = time_to_lawn(game, rival.next_aim(game, rivals_seed)) else panic("Robin doesn't miss")
  kept = Checkpoint { mode: :rival, rivals_seed, game, news: "", tossed_aims: [Aim {}; 2] }

  tab = blank_tab()
  tab.set_frame_rate(30)
  restore(tab, kept)
  wait(3s + flight - 100ms)
  expect news(tab) == "" and not can_toss(tab)
  wait(350ms)
  expect news(tab) == "Robin’s snake ends on the lawn." and can_toss(tab)
  expect tab.texts(css(".berry .thrown")) == ["0"]
}

test "a catch takes its time, and a round's sixth toss brings the summary as it misses" {
  set_time_limit(120s)
  tab = open_game()
  let_go(tab, 45, 26, 8)
  wait(4500ms)
  expect news(tab) == ""
  wait(500ms)
  expect news(tab) == "Gold’s snake scores 4: 1 for the branch, and 3 coils."
  for _ in 0..5 {
    expect can_toss(tab)
    let_go(tab, 80, 0, 0)
    wait(2s)
  }

  expect tab.is_visible("Round 1 is banked") and tab.texts(css(".banked")) == ["4", "0"]
}

test "a miss that's flown again after a reload is called too, and stays called" {
  tab = open_game()
  let_go(tab, 80, 0, 0)
  wait(1s)
  tab.reload()
  expect news(tab) == ""
  for pause in [2s, 300ms] {
    wait(pause)
    expect news(tab) == "Gold’s snake ends on the lawn." and shows_snake_on_lawn(tab)
    expect tab.texts(css(".gold .thrown")) == ["0"] and chips(tab) == ["0"]
    expect side_up(tab) == "Berry" and can_toss(tab)
    tab.reload()
  }
}

// Its tail brushes the lawn at 0.65 seconds, and then it catches on the first snake.
test "a snake that touches the lawn and goes on to score isn't called, or cut short" {
  tab = open_game()
  toss(tab, 45, 26, -12)
  let_go(tab, 18, 37, -15)
  wait(4s)
  expect news(tab) == "" and not can_toss(tab)
  wait(2s)
  expect news(tab)
    == "Berry’s snake hangs on another and scores 1: 1 for the branch, and no full coil."
  expect chips(tab) == ["1", "1"]
}

// Its tail brushes the lawn at 0.4 seconds, before it has reached the first snake.
test "a round's last miss is banked with all that it goes on to knock down" {
  set_time_limit(120s)
  tab = open_game()
  toss(tab, 45, 26, -12)
  miss(tab, 4)
  expect tab.texts(css(".at-stake")) == ["+1 at stake"]
  let_go(tab, 15, 3, -24)
  wait(650ms)
  expect news(tab)
    == "Berry’s snake ends on the lawn. Gold’s first snake is knocked down, and loses 1."
  expect tab.is_visible("Round 1 is banked") and tab.texts(css(".banked")) == ["0", "0"]
}

// Both end with nothing, but the second comes to rest on top of the first.
test "a snake that never touches the lawn isn't called, though it knocks another there" {
  tab = open_game()
  toss(tab, 45, 26, -12)
  let_go(tab, 26, 13, -19)
  wait(2500ms)
  expect news(tab) == ""
  wait(2s)
  expect news(tab)
    == "Berry’s snake ends on the lawn. Gold’s first snake is knocked down, and loses 1."
}

test "a miss that New game cuts short isn't called in the next game" {
  tab = open_game()
  let_go(tab, 15, 0, 0)
  wait(each(0ms, 200ms))
  tab.click("New game")
  tab.click("Solo")
  let_go(tab, 80, 0, 0)
  wait(1400ms)
  expect news(tab) == ""
  wait(500ms)
  expect news(tab) == "Your snake ends on the lawn." and shows_snake_on_lawn(tab)
  expect tab.texts(css(".side-card h2")) == ["You"] and chips(tab) == ["0"]
}
