import test_tabs { becomes_true, css }
import ./page_helpers { can_toss, miss, news, open_game, pull_back, readings, set_aim }

with test_tabs

test "the keys set the aim, and Space tosses" {
  tab = open_game()
  for key in ["up", "up", "up", "down", "left", "left", "right", "a", "d", "d", "d", "d"] {
    tab.press(key)
  }

  expect readings(tab) == ["47°", "25%", "↺ 198°/s"]
  tab.press("space")
  expect not can_toss(tab)
}

test "the keys stop at the ends of the sliders" {
  tab = open_game()
  set_aim(tab, 80, 0, -24)
  tab.focus("Toss")
  for key in ["up", "left", "a"] { tab.press(key) }
  expect readings(tab) == ["80°", "0%", "↻ 432°/s"]
}

test "a slider that has the focus keeps the arrow keys" {
  tab = open_game()
  tab.press_in("Arc", "right")
  expect readings(tab) == ["46°", "26%", "↺ 144°/s"]
}

test "Space tosses only one snake, whether it's pressed twice or held down" {
  tab = open_game()
  tab.press("space")
  tab.key_down("space")
  expect becomes_true(20s, () => news(tab) != "")
  tab.key_repeat("space")
  tab.key_up("space")
  expect can_toss(tab) and tab.count(css(".thrown")) == 1
}

test "a key that's held through a round's last toss leaves the result up, until it's pressed again" {
  set_time_limit(180s)
  key = each("space", "enter")
  tab = open_game()
  for button in ["Next round", "Next round", "Play again"] {
    miss(tab, 5)
    tab.key_down(key)
    expect becomes_true(20s, () => tab.is_visible(button))
    tab.key_repeat(key)
    tab.key_up(key)
    expect tab.is_visible(button)
    tab.press(key)
    expect not tab.is_visible(button) and can_toss(tab)
  }
}

test "Escape calls off a drag" {
  tab = open_game()
  pull_back(tab)
  tab.press("escape")
  tab.pointer_up()
  expect can_toss(tab) and readings(tab) == ["45°", "26%", "↺ 144°/s"]
}

test "Space opens the help without tossing, and tosses once the help is closed" {
  tab = open_game()
  tab.press_in("How to play", "space")
  expect tab.is_visible("Got it") and tab.is_visible("Higher arc")
  tab.press("up")
  tab.click("Got it")
  expect can_toss(tab) and readings(tab) == ["45°", "26%", "↺ 144°/s"]
  tab.press("space")
  expect not can_toss(tab) and not tab.is_visible("Got it")
}
