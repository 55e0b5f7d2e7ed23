import test_tabs { becomes_true, css, wait }
import ./page_helpers { can_toss, color_of, is_bark, open_game, set_aim, shows_snake_near }
import ./rules/plane { point }

with test_tabs

test "the page has the game's name" {
  expect open_game().texts(css("h1")) == ["Snakes over the Rungs"]
}

test "each branch is drawn where a snake would hit it" {
  tab = open_game()
  for center in [point(490.0, 235.0), point(720.0, 290.0), point(590.0, 440.0)] {
    expect is_bark(color_of(tab, center))
    expect not is_bark(color_of(tab, center - point(0.0, 12.0)))
  }
}

test "the sliders say what they're set to" {
  tab = open_game()
  set_aim(tab, 61, 7, -15)
  expect tab.texts(css(".reading")) == ["61°", "7%", "↻ 270°/s"]
  tab.type("Tumble", "0")
  expect tab.texts(css(".reading")) == ["61°", "7%", "none"]
}

test "a tossed snake leaves the hand, and is drawn round the branch that caught it" {
  tab = open_game()
  expect shows_snake_near(tab, point(40.0, 150.0))
    and not shows_snake_near(tab, point(492.0, 243.0))
  tab.click("Toss")
  wait(1s)
  expect not can_toss(tab) and not shows_snake_near(tab, point(40.0, 150.0))
  expect becomes_true(10s, () => can_toss(tab))
  expect shows_snake_near(tab, point(492.0, 243.0))
}
