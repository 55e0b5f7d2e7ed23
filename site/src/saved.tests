import test_tabs { BrowserTab, becomes_true, css, open_blank_tab }
import ./page_helpers { can_toss, miss, news, open_game, set_aim, toss }

with test_tabs

const storage_key = "snakes-over-the-rungs"

test "a solo game's score is kept only if it's the best, and is there after a reload" {
  set_time_limit(180s)
  (earlier, best) = each((3, 4), (9, 9))
  tab = open_game(mode: "Solo")
  tab.store(:local, storage_key, "\{\"best_solo\":{earlier},\"best_against_robin\":21}")
  toss(tab, 45, 26, 8)
  miss(tab, 5)
  for _ in 0..2 {
    tab.click("Next round")
    miss(tab, 6)
  }

  expect tab.is_visible("You scored 4") and tab.texts(css(".best")) == ["Your best is {best}."]
  tab.reload()
  expect tab.texts(css(".best")) == ["Your best is {best}."]
  tab.click("New game")
  expect tab.texts(css(".modes .best")) == ["Your best is 21.", "Your best is {best}."]
}

test "a damaged save counts as no best score" {
  tab = open_game()
  tab.store(:local, storage_key, `{"best_solo":-4}`)
  tab.reload()
  tab.click("New game")
  expect tab.is_visible("Solo") and tab.count(css(".best")) == 0
}

test "the sound stays off after a reload" {
  tab = open_game()
  expect tab.attribute("Sound", "aria-pressed") == "true"
  tab.click("Sound")
  tab.reload()
  expect tab.attribute("Sound", "aria-pressed") == "false"
}

test "a damaged game gives way to a new one, and the best score and the sound setting survive" {
  set_time_limit(120s)
  tab = open_game(mode: "Solo")
  tab.store(:local, storage_key, `{"best_solo":4,"best_against_robin":0,"is_muted":true}`)
  toss(tab, 45, 26, 8)
  text = tab.stored(:local, game_key) else panic("no game was kept")
  damaged = each("", "null", text.first_bytes(900), text.replace(`"coils":3`, `"coils":4`))
  tab.store(:local, game_key, damaged)
  tab.reload()
  expect news(tab) == "The last game couldn’t be restored, so this is a new one."
  expect tab.count(css(".thrown")) == 0 and tab.attribute("Sound", "aria-pressed") == "false"
  toss(tab, 45, 26, 8)
  tab.reload()
  expect news(tab) == "Your snake scores 4: 1 for the branch, and 3 coils."
  tab.click("New game")
  expect tab.texts(css(".best")) == ["Your best is 4."]
}

test "a browser that has only best scores and the sound setting keeps them, and has lost no game" {
  tab = open_blank_tab()
  tab.store(:local, storage_key, `{"best_solo":4,"best_against_robin":9,"is_muted":true}`)
  tab.visit("/")
  expect news(tab).starts_with("Drag anywhere")
  expect tab.attribute("Sound", "aria-pressed") == "false"
  tab.click("New game")
  expect tab.texts(css(".best")) == ["Your best is 9.", "Your best is 4."]
}

test "a game plays on if it can't be saved, and a reload doesn't go back to an earlier toss" {
  tab = open_game()
  toss(tab, 45, 26, 8)
  tab.set_storage_full(true)
  toss(tab, 55, 66, 8)
  expect tab.texts(css(".at-stake")) == ["+4 at stake", "+6 at stake"] and can_toss(tab)
  tab.reload()
  expect tab.count(css(".thrown")) == 0 and can_toss(tab)
}

fn later_tab() -> BrowserTab {
  tab = open_blank_tab()
  tab.set_frame_rate(10)
  tab.visit("/")
  tab
}

fn chips(tab: BrowserTab) -> List<Text> { tab.texts(css(".thrown")) }

test "each tab goes on with its own game, and the one that's kept is the last to begin a toss" {
  set_time_limit(120s)
  first = open_game()
  toss(first, 45, 26, 8)
  second = later_tab()
  expect chips(second) == ["4"]

  // Both snakes are in the air at once, and the one that was tossed first is the last to settle.
  set_aim(first, 55, 66, 8)
  first.click("Toss")
  toss(second, 15, 0, 0)
  expect not can_toss(first) and becomes_true(20s, () => can_toss(first))
  expect chips(first) == ["4", "6"] and chips(second) == ["4", "0"]
  third = later_tab()
  expect chips(third) == ["4", "0"] and can_toss(third)

  // Neither opening a tab nor closing one begins anything.
  toss(first, 15, 0, 0)
  expect chips(second) == ["4", "0"]
  second.close()
  third.reload()
  expect chips(third) == ["4", "0", "6"]
}
