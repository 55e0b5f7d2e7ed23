import test_tabs
import ./page_helpers { can_toss, open_game, pull_back, readings, set_aim }

with test_tabs

test "the keys set the aim, and Space tosses" {
  tab = open_game()
  for key in ["up", "up", "up", "down", "left", "left", "right", "a", "d", "d", "d", "d"] {
    tab.press(key)
  }

  expect readings(tab) == ["47°", "25%", "↺ 198°/s"]
  tab.press("space")
  expect not can_toss(tab)
}

test "the keys stop at the ends of the sliders" {
  tab = open_game()
  set_aim(tab, 80, 0, -24)
  tab.focus("Toss")
  for key in ["up", "left", "a"] { tab.press(key) }
  expect readings(tab) == ["80°", "0%", "↻ 432°/s"]
}

test "a slider that has the focus keeps the arrow keys" {
  tab = open_game()
  tab.press_in("Arc", "right")
  expect readings(tab) == ["46°", "26%", "↺ 144°/s"]
}

test "Escape calls off a drag" {
  tab = open_game()
  pull_back(tab)
  tab.press("escape")
  tab.pointer_up()
  expect can_toss(tab) and readings(tab) == ["45°", "26%", "↺ 144°/s"]
}

test "Space opens the help without tossing, and tosses once the help is closed" {
  tab = open_game()
  tab.press_in("How to play", "space")
  expect tab.is_visible("Got it") and tab.is_visible("Higher arc")
  tab.press("up")
  tab.click("Got it")
  expect can_toss(tab) and readings(tab) == ["45°", "26%", "↺ 144°/s"]
  tab.press("space")
  expect not can_toss(tab) and not tab.is_visible("Got it")
}
