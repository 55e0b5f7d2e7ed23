import test_tabs { becomes_true, css, wait }
import ./page_helpers {
  can_toss, let_go, news, open_game, readings, shows_snake_in_hand, side_up, toss,
}

with test_tabs

test "Robin takes its own turn, and nobody can take it for Robin" {
  tab = open_game(mode: "Against Robin")
  toss(tab, 80, 0, 0)
  expect side_up(tab) == "Robin" and not can_toss(tab)
  tab.press_in("Power", "enter")
  expect news(tab) == "Your snake ends on the lawn."
  expect becomes_true(20s, () => news(tab).starts_with("Robin’s snake"))
  expect can_toss(tab) and tab.count(css(".berry .thrown")) == 1
  expect readings(tab) == ["80°", "0%", "none"]
}

test "Robin shows its aim for three seconds from the call" {
  tab = open_game(mode: "Against Robin")
  let_go(tab, 80, 0, 0)
  for pause in [2s, 2500ms] {
    wait(pause)
    expect news(tab) == "Your snake ends on the lawn." and side_up(tab) == "Robin"
    expect shows_snake_in_hand(tab) and not can_toss(tab)
  }

  wait(600ms)
  expect news(tab) == "" and not shows_snake_in_hand(tab)
}

test "a new game calls off the toss that Robin was lining up" {
  tab = open_game(mode: "Against Robin")
  toss(tab, 80, 0, 0)
  tab.click("New game")
  tab.click("Against Robin")
  wait(4s)
  expect can_toss(tab) and tab.count(css(".thrown")) == 0
}
