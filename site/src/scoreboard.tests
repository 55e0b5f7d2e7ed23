import test_tabs { css }
import ./page_helpers { news, open_game, side_up, toss }

with test_tabs

test "each side's card has its own snakes, and their sum is at stake" {
  tab = open_game()
  expect tab.texts(css(".banked")) == ["0", "0"] and tab.count(css(".chips li")) == 6
  toss(tab, 45, 26, 8)
  expect news(tab) == "Gold’s snake scores 4: 1 for the branch, and 3 coils."
  expect side_up(tab) == "Berry"
  toss(tab, 55, 66, 8)
  toss(tab, 55, 50, 6)
  expect news(tab)
    == "Gold’s snake hangs on another and scores 3: 3 for the branch, and no full coil."
  expect tab.texts(css(".gold .thrown")) == ["4", "3"] and tab.texts(css(".berry .thrown")) == ["6"]
  expect tab.texts(css(".at-stake")) == ["+7 at stake", "+6 at stake"]
  expect tab.texts(css(".banked")) == ["0", "0"]
}

test "a snake that's unwound loses its points on the board" {
  tab = open_game()
  toss(tab, 45, 26, 8)
  toss(tab, 45, 26, 8)
  expect news(tab).ends_with("Gold’s first snake drops from 4 to 3.")
  expect tab.texts(css(".gold .thrown")) == ["3"]
    and tab.texts(css(".gold .at-stake")) == ["+3 at stake"]
}

test "the news says when a snake is coiled on one number and scores for another" {
  set_time_limit(120s)
  tab = open_game()
  toss(tab, 54, 58, 6)
  toss(tab, 42, 65, 7)
  expect news(tab)
    == "Berry’s snake is coiled on the 2, but more of its weight hangs from the 3. "
      + "It scores 4: 3 for the branch, and 1 coil."

  tab.click("New game")
  tab.click("Two players")
  toss(tab, 45, 26, 8)
  toss(tab, 45, 30, 0)
  expect news(tab) == "Berry’s snake hangs on another and scores 2: 1 for the branch, and 1 coil."
}
