import test_tabs { becomes_true, css }
import ./page_helpers {
  can_toss, chips, first_save_key, kept_game_key, news, open_game, open_page, set_aim, toss,
}

with test_tabs

test "a damaged game gives way to a new one, and the best score and the sound setting survive" {
  set_time_limit(120s)
  tab = open_game(mode: "Solo")
  tab.store(:local, first_save_key, `{"best_solo":4,"best_against_robin":0,"is_muted":true}`)
  toss(tab, 45, 26, 8)
  text = tab.stored(:local, kept_game_key) else panic("no game was kept")
  damaged = each("", "null", text.first_bytes(900), text.replace(`"coils":3`, `"coils":4`))
  tab.store(:local, kept_game_key, damaged)
  tab.reload()
  expect news(tab) == "The last game couldn’t be restored, so this is a new one."
  expect tab.count(css(".thrown")) == 0 and tab.attribute("Sound", "aria-pressed") == "false"
  toss(tab, 45, 26, 8)
  tab.reload()
  expect news(tab) == "Your snake scores 4: 1 for the branch, and 3 coils."
  tab.click("New game")
  expect tab.texts(css(".best")) == ["Your best is 4."]
}

test "a game plays on if it can't be saved, and a reload doesn't go back to an earlier toss" {
  tab = open_game()
  toss(tab, 45, 26, 8)
  tab.set_storage_full(true)
  toss(tab, 55, 66, 8)
  expect tab.texts(css(".at-stake")) == ["+4 at stake", "+6 at stake"] and can_toss(tab)
  tab.reload()
  expect tab.count(css(".thrown")) == 0 and can_toss(tab)
}

test "each tab goes on with its own game, and the one that's kept is the last to begin a toss" {
  set_time_limit(120s)
  first = open_game()
  toss(first, 45, 26, 8)
  second = open_page()
  expect chips(second) == ["4"]

  // Both snakes are in the air at once, and the one that was tossed first is the last to settle.
  set_aim(first, 55, 66, 8)
  first.click("Toss")
  toss(second, 15, 0, 0)
  expect not can_toss(first) and becomes_true(20s, () => can_toss(first))
  expect chips(first) == ["4", "6"] and chips(second) == ["4", "0"]
  third = open_page()
  expect chips(third) == ["4", "0"] and can_toss(third)

  // Neither opening a tab nor closing one begins anything.
  toss(first, 15, 0, 0)
  expect chips(second) == ["4", "0"]
  second.close()
  third.reload()
  expect chips(third) == ["4", "0", "6"]
}
