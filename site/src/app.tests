import test_tabs { css }
import ./page_helpers { color_of, is_bark, open_game }
import ./plane { point }

with test_tabs

test "the page has the game's name" {
  expect open_game().texts(css("h1")) == ["Snakes over the Rungs"]
}

test "each branch is drawn where a snake would hit it" {
  tab = open_game()
  for center in [point(490.0, 235.0), point(720.0, 290.0), point(590.0, 440.0)] {
    expect is_bark(color_of(tab, center))
    expect not is_bark(color_of(tab, center - point(0.0, 12.0)))
  }
}
