import test_tabs { BrowserTab, TestColor, becomes_true, css, wait }
import ./page_helpers {
  can_toss, color_of, heading, is_bark, news, open_game, open_page, readings, set_aim,
  shows_snake_in_hand, shows_snake_near, side_up, toss,
}
import ./rules/plane { Point, point }

with test_tabs

test "the page has the game's name" {
  expect open_game().texts(css("h1")) == ["Snakes over the Rungs"]
}

test "README.md's first toss goes as it says" {
  tab = open_page()
  expect heading(tab) == "Garden 1 / Round 1 of 3 · The Apple Tree / You / Robin"
  expect readings(tab) == ["45°", "26%", "↺ 144°/s"]
  tab.click("Toss")
  wait(5s)
  expect news(tab) == "Your snake scores 4: 1 for the branch, and 3 coils."
  expect side_up(tab) == "Robin"
}

test "each branch is drawn where a snake would hit it" {
  tab = open_game()
  for center in [point(490.0, 235.0), point(720.0, 290.0), point(590.0, 440.0)] {
    expect is_bark(color_of(tab, center))
    expect not is_bark(color_of(tab, center - point(0.0, 12.0)))
  }
}

test "the sliders say what they're set to" {
  tab = open_game()
  set_aim(tab, 61, 7, -15)
  expect readings(tab) == ["61°", "7%", "↻ 270°/s"]
  tab.type("Tumble", "0")
  expect readings(tab) == ["61°", "7%", "none"]
}

test "a tossed snake leaves the hand, and is drawn round the branch that caught it" {
  tab = open_game()
  expect shows_snake_in_hand(tab) and not shows_snake_near(tab, point(492.0, 243.0))
  tab.click("Toss")
  wait(1s)
  expect not can_toss(tab) and not shows_snake_in_hand(tab)
  expect becomes_true(10s, () => can_toss(tab))
  expect shows_snake_near(tab, point(492.0, 243.0))
}

test "the page survives someone who presses anything" {
  set_time_limit(120s)
  tab = open_game(mode: "Against Robin")
  tab.run_random_steps(80)
  expect tab.count(css("canvas")) == 1
}

test "a toss ends the same way at any frame rate, with the camera moving" {
  tab = open_game()
  tab.set_reduced_motion(false)
  tab.set_frame_rate(each(4, 60))
  toss(tab, 55, 66, 8)
  expect news(tab) == "Gold’s snake scores 6: 3 for the branch, and 3 coils."
}

test "a snake that scores has a tag in its side's color" {
  tab = open_game()
  toss(tab, 45, 26, 8)
  toss(tab, 55, 66, 8)
  wait(200ms)
  expect shows_color_under(tab, point(470.0, 235.0), TestColor { r: 255, g: 201, b: 40, a: 255 })
  expect shows_color_under(tab, point(570.0, 440.0), TestColor { r: 221, g: 47, b: 127, a: 255 })
}

// Looks in the space below the snake, which is coiled up tight.
fn shows_color_under(tab: BrowserTab, rung: Point, color: TestColor) -> Bool {
  List
    .filled_by(12, i => rung - point(0.0, 40.0 + F64(i) * 3.0))
    .any(at => color_of(tab, at) == color)
}

test "How to play explains gardens" {
  tab = open_game()
  tab.click("How to play")
  expect tab.has_text(css("dialog"), "There are 100, each with its own trees")
}
