import test_tabs { BrowserTab, becomes_true, css, wait }
import ./checkpoint { Checkpoint, game_before_gardens }
import ./game { Game }
import ./page_helpers {
  blank_tab, can_toss, first_save_key, kept_game_key, miss, open_game, open_page, start_game, toss,
}
import ./toss_helpers { aim_of, low_coil, low_miss, take_turn }

with test_tabs

test "a solo game's score is kept only if it's the best, and is there after a reload" {
  set_time_limit(180s)
  (earlier, best) = each((3, 4), (9, 9))
  tab = open_game(mode: "Solo")
  tab.store(:local, first_save_key, "\{\"best_solo\":{earlier},\"best_against_robin\":21}")
  toss(tab, 45, 26, 8)
  miss(tab, 5)
  for _ in 0..2 {
    tab.click("Next round")
    miss(tab, 6)
  }

  expect tab.is_visible("You scored 4") and tab.texts(css(".best")) == ["Your best is {best}."]
  tab.reload()
  expect tab.texts(css(".best")) == ["Your best is {best}."]
  tab.click("New game")
  expect tab.texts(css(".modes .best")) == ["Your best is 21.", "Your best is {best}."]
}

test "a whole game against Robin ends, and the best score is the player's own" {
  set_time_limit(240s)
  tab = open_game(mode: "Against Robin")
  while not tab.is_visible("Play again") {
    if tab.is_visible("Next round") { tab.click("Next round") }
    if can_toss(tab) { tab.click("Toss") }
    wait(2s)
  }

  [yours, robins] = tab.texts(css(".banked")) else panic("there should be two cards")
  expect yours != "0" and yours != robins
  expect tab.texts(css(".best")) == ["Your best is {yours}."]
}

test "a damaged save counts as no best score" {
  tab = open_game()
  tab.store(:local, first_save_key, `{"best_solo":-4}`)
  tab.reload()
  tab.click("New game")
  expect tab.is_visible("Solo") and tab.count(css(".best")) == 0
}

// What New game shows with a garden in its field, against Robin and then alone.
fn bests_shown(tab: BrowserTab, garden: Str) -> List<Text> {
  tab.click("New game")
  tab.type("Garden", garden)
  shown =
    ["Against Robin", "Solo"].map(mode => tab.texts(css("[aria-label='{mode}'] .best")).join(""))
  tab.click("Cancel")
  shown
}

// After the first toss of a game alone, this misses until only the last toss is left.
fn miss_all_but_the_last(tab: BrowserTab) {
  for count in 2..=17 {
    toss(tab, 15, 0, 0)
    if count % 6 == 0 { tab.click("Next round") }
  }
}

test "what was saved before there were gardens is garden 1's, and garden 2 has bests of its own" {
  set_time_limit(240s)
  tab = blank_tab()
  tab.store(:local, first_save_key, `{"best_solo":4,"best_against_robin":0,"is_muted":true}`)
  tab.store(:local, kept_game_key, game_before_gardens)
  tab.visit("/")
  expect tab.is_visible("Garden 1")
  expect tab.texts(css(".at-stake")) == ["+8 at stake", "+4 at stake"]
  toss(tab, 45, 30, 0)
  toss(tab, 55, 60, 5)
  toss(tab, 54, 58, 6)
  expect tab.texts(css(".banked")) == ["11", "9"]
  expect tab.attribute("Sound", "aria-pressed") == "false"
  expect bests_shown(tab, "1") == ["", "Your best is 4."]
  expect bests_shown(tab, "2") == ["", ""] and bests_shown(tab, "") == ["", ""]

  start_game(tab, "Solo", 2)
  toss(tab, 54, 62, 6)
  miss_all_but_the_last(tab)
  toss(tab, 15, 0, 0)
  for _ in 0..2 {
    expect tab.is_visible("You scored 5") and tab.texts(css(".best")) == ["Your best is 5."]
    expect bests_shown(tab, "2") == ["", "Your best is 5."]
    expect bests_shown(tab, "1") == ["", "Your best is 4."]
    expect tab.attribute("Sound", "aria-pressed") == "false"
    tab.reload()
  }
}

test "two tabs that finish at the same moment in different gardens both keep their scores" {
  set_time_limit(300s)
  (first, second) = (open_game(mode: "Solo", garden: 2), open_game(mode: "Solo", garden: 3))
  toss(first, 60, 64, 4)
  toss(second, 54, 34, 6)
  tabs = [first, second]
  for tab in tabs { miss_all_but_the_last(tab) }
  wait(750ms)
  for tab in tabs { tab.click("Toss") }
  expect becomes_true(20s, () => tabs.all(tab => tab.is_visible("Play again")))
  wait(300ms)
  for tab in [first, second, open_page()] {
    expect bests_shown(tab, "2") == ["", "Your best is 4."]
    expect bests_shown(tab, "3") == ["", "Your best is 5."]
  }
}

// Every garden's record once had a sound setting, which nothing read.
test "an old record's scores are kept, and a new best is shown even if it can't be saved" {
  (garden, storage_key, coil) =
    each((1, first_save_key, low_coil), (2, "{first_save_key}/garden-2", aim_of(60, 64, 4)))
  is_full = each(false, true)
  var game = Game(true, garden)
  for count in 1..=18 {
    game.start_next_round()
    take_turn(edit game, if count == 1 { coil } else { low_miss })
  }

  finished = Checkpoint { mode: :solo, rivals_seed: 1, game, news: "", tossed_aims: [low_miss; 2] }
  tab = blank_tab()
  tab.store(:local, storage_key, `{"best_solo":1,"best_against_robin":7,"is_muted":false}`)
  tab.store(:local, kept_game_key, checkpoint.write(finished))
  tab.set_storage_full(is_full)
  tab.visit("/")
  expect tab.texts(css(".best")) == ["Your best is 4."]
  tab.click("New game")
  expect tab.texts(css(".modes .best"))
    == ["Your best is 7.", "Your best is {if is_full { 1 } else { 4 }}."]
}
