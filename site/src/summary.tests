import test_tabs { css }
import ./page_helpers { can_toss, color_of, is_bark, miss, news, open_game, toss }
import ./rules/plane { point }

with test_tabs

test "a whole game banks each round, moves to each perch, and names the winner" {
  set_time_limit(180s)
  tab = open_game()
  miss(tab, 4)
  toss(tab, 45, 26, 8)
  expect tab.count(css(".summary")) == 0
  toss(tab, 55, 66, 8)
  expect tab.is_visible("Round 1 is banked") and not can_toss(tab)
  expect tab.texts(css(".banked")) == ["4", "6"] and tab.count(css(".at-stake")) == 0

  tab.press("enter")
  expect news(tab) == "Berry’s toss opens round 2." and tab.count(css(".thrown")) == 0
  expect tab.texts(css(".round")) == ["Round 2 of 3 · The Leaning Willow"]
  miss(tab, 6)
  expect is_bark(color_of(tab, point(480.0, 320.0)))
  tab.click("Next round")
  miss(tab, 6)
  expect tab.is_visible("Berry won, 6 to 4")
  expect tab.texts(css(".points.gold")) == ["Gold 4", "Gold 0", "Gold 0"]
  expect tab.texts(css(".points.berry")) == ["Berry 6", "Berry 0", "Berry 0"]

  tab.click("Play again")
  expect tab.texts(css(".banked")) == ["0", "0"] and can_toss(tab)
  expect tab.texts(css(".round")) == ["Round 1 of 3 · The Apple Tree"]
}
