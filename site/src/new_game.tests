import test_tabs { css, wait }
import ./page_helpers { can_toss, heading, kept_game_key, open_game, sliders, toss }

with test_tabs

const warning = "Choosing one gives up the game that you’re playing."

test "a new game can be started with a snake in the air, and warns of what's lost" {
  tab = open_game()
  tab.click("New game")
  expect not tab.is_visible(warning)
  tab.click("Cancel")
  tab.click("Toss")
  wait(500ms)
  tab.click("New game")
  expect tab.is_visible(warning)
  tab.click("Solo")
  wait(1s)
  expect tab.texts(css(".side-card h2")) == ["You"] and tab.count(css(".chips li")) == 6
  expect can_toss(tab) and tab.count(css(".thrown")) == 0
}

test "canceling a new game keeps the old one" {
  tab = open_game()
  toss(tab, 45, 26, 8)
  tab.click("New game")
  tab.press("escape")
  expect tab.texts(css(".at-stake")) == ["+4 at stake"]
}

test "the field opens with the present garden, and a game starts in the one that's typed" {
  tab = open_game(garden: 42)
  expect heading(tab) == "Garden 42 / Round 1 of 3 · The Apple Tree / Gold / Berry"
  tab.click("New game")
  tab.type("Garden", "9")
  tab.click("Cancel")
  tab.click("New game")
  expect tab.value("Garden") == "42"
  tab.type("Garden", " 100 ")
  tab.click("Solo")
  expect heading(tab) == "Garden 100 / Round 1 of 3 · The Apple Tree / You"
}

test "nothing starts unless the field holds a whole number from 1 to 100" {
  tab = open_game()
  toss(tab, 45, 26, 8)
  (screen, kept) = (tab.screen(), tab.stored(:local, kept_game_key))
  tab.click("New game")
  expect not tab.is_visible("Pick a garden from 1 to 100.")
  for typed in ["0", "101", "4.5", "", "oak"] {
    tab.type("Garden", typed)
    tab.click("Solo")
    expect tab.is_visible("Pick a garden from 1 to 100.") and tab.is_focused("Garden")
  }

  tab.click("Cancel")
  expect tab.screen() == screen and tab.stored(:local, kept_game_key) == kept
}

test "Surprise me fills in another garden each time, and starts nothing" {
  tab = open_game(garden: 42)
  tab.click("New game")
  var seen: List<Text> = ["42"]
  for _ in 0..20 {
    tab.click("Surprise me")
    expect tab.value("Garden") != "42" and tab.value("Garden") != seen.last()
    seen.push(tab.value("Garden"))
  }

  expect Set.of(seen).size > 15 and tab.is_visible("Garden 42")
  tab.click("Solo")
  expect tab.is_visible("Garden {seen[20]}")
}

test "keys that are pressed on the field or on Surprise me neither aim nor toss" {
  tab = open_game()
  tab.click("New game")
  for key in ["space", "a", "left", "up"] { tab.press_in("Garden", key) }
  tab.press_in("Surprise me", "space")
  expect gardens.named(tab.value("Garden")) is not none
  tab.click("Cancel")
  expect can_toss(tab) and sliders(tab) == "45 26 8"
}
