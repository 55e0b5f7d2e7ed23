import test_tabs { becomes_true, css, wait }
import ./page_helpers { can_toss, news, open_game, toss }

with test_tabs

const warning = "Choosing one gives up the game that you’re playing."

test "Robin takes its own turn, and nobody can take it for Robin" {
  tab = open_game(mode: "Against Robin")
  toss(tab, 80, 0, 0)
  expect tab.texts(css(".up h2")) == ["Robin"] and not can_toss(tab)
  tab.press_in("Power", "enter")
  expect news(tab) == "Your snake ends on the lawn."
  expect becomes_true(20s, () => news(tab).starts_with("Robin’s snake"))
  expect can_toss(tab) and tab.count(css(".berry .thrown")) == 1
  expect tab.texts(css(".reading")) == ["80°", "0%", "none"]
}

test "a new game calls off the toss that Robin was lining up" {
  tab = open_game(mode: "Against Robin")
  toss(tab, 80, 0, 0)
  tab.click("New game")
  tab.click("Against Robin")
  wait(4s)
  expect can_toss(tab) and tab.count(css(".thrown")) == 0
}

test "a new game can be started with a snake in the air, and warns of what's lost" {
  tab = open_game()
  tab.click("New game")
  expect not tab.is_visible(warning)
  tab.click("Cancel")
  tab.click("Toss")
  wait(500ms)
  tab.click("New game")
  expect tab.is_visible(warning)
  tab.click("Solo")
  wait(1s)
  expect tab.texts(css(".side-card h2")) == ["You"] and tab.count(css(".chips li")) == 6
  expect can_toss(tab) and tab.count(css(".thrown")) == 0
}

test "canceling a new game keeps the old one" {
  tab = open_game()
  toss(tab, 45, 26, 8)
  tab.click("New game")
  tab.press("escape")
  expect tab.texts(css(".at-stake")) == ["+4 at stake"]
}

test "a whole game against Robin ends, and the best score is the player's own" {
  set_time_limit(240s)
  tab = open_game(mode: "Against Robin")
  while not tab.is_visible("Play again") {
    if tab.is_visible("Next round") { tab.click("Next round") }
    if can_toss(tab) { tab.click("Toss") }
    wait(2s)
  }

  [yours, robins] = tab.texts(css(".banked")) else panic("there should be two cards")
  expect yours != "0" and yours != robins
  expect tab.texts(css(".best")) == ["Your best is {yours}."]
}
