import test_tabs { BrowserTab, becomes_true, css, wait }
import ./checkpoint { game_before_gardens }
import ./page_helpers {
  blank_tab, can_toss, chips, first_save_key, kept_game_key, miss, news, open_game, open_page,
  set_aim, start_game, toss,
}

with test_tabs

test "a solo game's score is kept only if it's the best, and is there after a reload" {
  set_time_limit(180s)
  (earlier, best) = each((3, 4), (9, 9))
  tab = open_game(mode: "Solo")
  tab.store(:local, first_save_key, "\{\"best_solo\":{earlier},\"best_against_robin\":21}")
  toss(tab, 45, 26, 8)
  miss(tab, 5)
  for _ in 0..2 {
    tab.click("Next round")
    miss(tab, 6)
  }

  expect tab.is_visible("You scored 4") and tab.texts(css(".best")) == ["Your best is {best}."]
  tab.reload()
  expect tab.texts(css(".best")) == ["Your best is {best}."]
  tab.click("New game")
  expect tab.texts(css(".modes .best")) == ["Your best is 21.", "Your best is {best}."]
}

test "a whole game against Robin ends, and the best score is the player's own" {
  set_time_limit(240s)
  tab = open_game(mode: "Against Robin")
  while not tab.is_visible("Play again") {
    if tab.is_visible("Next round") { tab.click("Next round") }
    if can_toss(tab) { tab.click("Toss") }
    wait(2s)
  }

  [yours, robins] = tab.texts(css(".banked")) else panic("there should be two cards")
  expect yours != "0" and yours != robins
  expect tab.texts(css(".best")) == ["Your best is {yours}."]
}

test "a damaged save counts as no best score" {
  tab = open_game()
  tab.store(:local, first_save_key, `{"best_solo":-4}`)
  tab.reload()
  tab.click("New game")
  expect tab.is_visible("Solo") and tab.count(css(".best")) == 0
}

test "the sound stays off after a reload" {
  tab = open_game()
  expect tab.attribute("Sound", "aria-pressed") == "true"
  tab.click("Sound")
  tab.reload()
  expect tab.attribute("Sound", "aria-pressed") == "false"
}

test "a damaged game gives way to a new one, and the best score and the sound setting survive" {
  set_time_limit(120s)
  tab = open_game(mode: "Solo")
  tab.store(:local, first_save_key, `{"best_solo":4,"best_against_robin":0,"is_muted":true}`)
  toss(tab, 45, 26, 8)
  text = tab.stored(:local, kept_game_key) else panic("no game was kept")
  damaged = each("", "null", text.first_bytes(900), text.replace(`"coils":3`, `"coils":4`))
  tab.store(:local, kept_game_key, damaged)
  tab.reload()
  expect news(tab) == "The last game couldn’t be restored, so this is a new one."
  expect tab.count(css(".thrown")) == 0 and tab.attribute("Sound", "aria-pressed") == "false"
  toss(tab, 45, 26, 8)
  tab.reload()
  expect news(tab) == "Your snake scores 4: 1 for the branch, and 3 coils."
  tab.click("New game")
  expect tab.texts(css(".best")) == ["Your best is 4."]
}

test "a browser that has only best scores and the sound setting keeps them, and has lost no game" {
  tab = blank_tab()
  tab.store(:local, first_save_key, `{"best_solo":4,"best_against_robin":9,"is_muted":true}`)
  tab.visit("/")
  expect news(tab).starts_with("Drag anywhere")
  expect tab.attribute("Sound", "aria-pressed") == "false"
  tab.click("New game")
  expect tab.texts(css(".best")) == ["Your best is 9.", "Your best is 4."]
}

test "a game plays on if it can't be saved, and a reload doesn't go back to an earlier toss" {
  tab = open_game()
  toss(tab, 45, 26, 8)
  tab.set_storage_full(true)
  toss(tab, 55, 66, 8)
  expect tab.texts(css(".at-stake")) == ["+4 at stake", "+6 at stake"] and can_toss(tab)
  tab.reload()
  expect tab.count(css(".thrown")) == 0 and can_toss(tab)
}

test "each tab goes on with its own game, and the one that's kept is the last to begin a toss" {
  set_time_limit(120s)
  first = open_game()
  toss(first, 45, 26, 8)
  second = open_page()
  expect chips(second) == ["4"]

  // Both snakes are in the air at once, and the one that was tossed first is the last to settle.
  set_aim(first, 55, 66, 8)
  first.click("Toss")
  toss(second, 15, 0, 0)
  expect not can_toss(first) and becomes_true(20s, () => can_toss(first))
  expect chips(first) == ["4", "6"] and chips(second) == ["4", "0"]
  third = open_page()
  expect chips(third) == ["4", "0"] and can_toss(third)

  // Neither opening a tab nor closing one begins anything.
  toss(first, 15, 0, 0)
  expect chips(second) == ["4", "0"]
  second.close()
  third.reload()
  expect chips(third) == ["4", "0", "6"]
}

// What New game shows with a garden in its field, against Robin and then alone.
fn bests_in(tab: BrowserTab, garden: Str) -> List<Text> {
  tab.click("New game")
  tab.type("Garden", garden)
  shown =
    ["Against Robin", "Solo"].map(mode => tab.texts(css("[aria-label='{mode}'] .best")).join(""))
  tab.click("Cancel")
  shown
}

// After the first toss of a game alone, this misses until only the last toss is left.
fn miss_all_but_the_last(tab: BrowserTab) {
  for count in 2..=17 {
    toss(tab, 15, 0, 0)
    if count % 6 == 0 { tab.click("Next round") }
  }
}

test "what was saved before there were gardens is garden 1's, and garden 2 has bests of its own" {
  set_time_limit(240s)
  tab = blank_tab()
  tab.store(:local, first_save_key, `{"best_solo":4,"best_against_robin":0,"is_muted":true}`)
  tab.store(:local, kept_game_key, game_before_gardens)
  tab.visit("/")
  expect tab.is_visible("Garden 1")
  expect tab.texts(css(".at-stake")) == ["+8 at stake", "+4 at stake"]
  toss(tab, 45, 30, 0)
  toss(tab, 55, 60, 5)
  toss(tab, 54, 58, 6)
  expect tab.texts(css(".banked")) == ["11", "9"]
  expect tab.attribute("Sound", "aria-pressed") == "false"
  expect bests_in(tab, "1") == ["", "Your best is 4."]
  expect bests_in(tab, "2") == ["", ""] and bests_in(tab, "") == ["", ""]

  start_game(tab, "Solo", 2)
  toss(tab, 54, 62, 6)
  miss_all_but_the_last(tab)
  toss(tab, 15, 0, 0)
  for _ in 0..2 {
    expect tab.is_visible("You scored 5") and tab.texts(css(".best")) == ["Your best is 5."]
    expect bests_in(tab, "2") == ["", "Your best is 5."]
    expect bests_in(tab, "1") == ["", "Your best is 4."]
    expect tab.attribute("Sound", "aria-pressed") == "false"
    tab.reload()
  }
}

test "two tabs that finish at the same moment in different gardens both keep their scores" {
  set_time_limit(300s)
  (first, second) = (open_game(mode: "Solo", garden: 2), open_game(mode: "Solo", garden: 3))
  toss(first, 60, 64, 4)
  toss(second, 54, 34, 6)
  tabs = [first, second]
  for tab in tabs { miss_all_but_the_last(tab) }
  wait(750ms)
  for tab in tabs { tab.click("Toss") }
  expect becomes_true(20s, () => tabs.all(tab => tab.is_visible("Play again")))
  wait(300ms)
  for tab in [first, second, open_page()] {
    expect bests_in(tab, "2") == ["", "Your best is 4."]
    expect bests_in(tab, "3") == ["", "Your best is 5."]
  }
}
