import test_tabs { css, wait }
import ./page_helpers { can_toss, color_of, open_game, pull_back, readings, set_aim }

with test_tabs

test "a drag sets the arc and the power, and letting go tosses" {
  tab = open_game()
  pull_back(tab)
  expect readings(tab) == ["37°", "71%", "↺ 144°/s"] and can_toss(tab)
  expect tab.count(css(".band")) == 1
  tab.pointer_up()
  expect not can_toss(tab) and tab.count(css(".band")) == 0
}

test "a click, or a drag that's taken back, tosses nothing and keeps the aim" {
  tab = open_game()
  tab.click(css("canvas"))
  pull_back(tab)
  tab.point_at(css("canvas"), 503.0, 302.0)
  tab.pointer_up()
  expect readings(tab) == ["45°", "26%", "↺ 144°/s"] and can_toss(tab)
}

test "a second finger neither aims nor tosses, and a touch that's canceled keeps the aim" {
  tab = open_game(has_touch_screen: true)
  tab.finger_down(css("canvas"), 500.0, 300.0)
  tab.finger_move(css("canvas"), 340.0, 420.0)
  tab.finger_down(css("canvas"), 700.0, 300.0, finger: 2)
  tab.finger_move(css("canvas"), 700.0, 500.0, finger: 2)
  tab.finger_up(finger: 2)
  expect readings(tab) == ["37°", "71%", "↺ 144°/s"] and can_toss(tab)
  tab.cancel_touch()
  expect readings(tab) == ["45°", "26%", "↺ 144°/s"] and can_toss(tab)
}

test "the wheel sets the tumble" {
  tab = open_game()
  tab.scroll_by(css("canvas"), 0.0, 100.0)
  expect readings(tab) == ["45°", "26%", "↺ 126°/s"]
}

// A page test's wheel ignores a key that's held, so test/drag.py tries it with Ctrl.
test "a trackpad's small turns add up to a step" {
  tab = open_game()
  for tumble in ["8", "8", "8", "9"] {
    tab.scroll_by(css("canvas"), 0.0, -10.0)
    expect tab.value("Tumble") == tumble
  }
}

test "the guide's dots follow the arc that's set" {
  // At 45° and a speed of 500, the center goes from (40, 115.1) to (216.8, 214.4) in half a second.
  tab = open_game()
  dot = point(216.8, 214.4)
  expect color_of(tab, dot).b < 250
  set_aim(tab, 45, 0, 0)
  wait(200ms)
  expect color_of(tab, dot).b == 255
}

test "the guide's ghosts turn the way that the tumble says" {
  // After 0.2 s the center is at (110.7, 173.4), and a turn a second has tilted the snake by 72°.
  tab = open_game()
  (tail_behind, tail_ahead) = (point(63.1, 188.9), point(205.8, 204.3))
  set_aim(tab, 45, 0, 20)
  wait(200ms)
  (behind, ahead) = (color_of(tab, tail_behind), color_of(tab, tail_ahead))
  tab.type("Tumble", "-20")
  wait(200ms)
  expect color_of(tab, tail_behind).r > behind.r + 25 and color_of(tab, tail_ahead).r < ahead.r - 25
}

test "Space does nothing in the middle of a drag" {
  tab = open_game()
  pull_back(tab)
  tab.press("space")
  expect can_toss(tab)
  tab.pointer_up()
  expect not can_toss(tab)
}
