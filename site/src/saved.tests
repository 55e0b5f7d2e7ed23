import test_tabs { BrowserTab, css }
import ./page_helpers { miss, open_game, toss }

with test_tabs

const storage_key = "snakes-over-the-rungs"

test "a solo game's score is kept only if it's the best, and is there after a reload" {
  set_time_limit(180s)
  (earlier, best) = each((3, 4), (9, 9))
  tab = open_game(mode: "Solo")
  tab.store(:local, storage_key, "\{\"best_solo\":{earlier},\"best_against_robin\":21}")
  toss(tab, 45, 26, 8)
  miss(tab, 5)
  for _ in 0..2 {
    tab.click("Next round")
    miss(tab, 6)
  }

  expect tab.is_visible("You scored 4") and tab.texts(css(".best")) == ["Your best is {best}."]
  tab.reload()
  tab.click("New game")
  expect tab.texts(css(".best")) == ["Your best is 21.", "Your best is {best}."]
}

test "a damaged save counts as no best score" {
  tab = open_game()
  tab.store(:local, storage_key, `{"best_solo":-4}`)
  tab.reload()
  tab.click("New game")
  expect tab.is_visible("Solo") and tab.count(css(".best")) == 0
}

test "the sound stays off after a reload" {
  tab = open_game()
  expect tab.attribute("Sound", "aria-pressed") == "true"
  tab.click("Sound")
  tab.reload()
  expect tab.attribute("Sound", "aria-pressed") == "false"
}
