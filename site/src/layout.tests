import test_tabs { css, wait }
import ./page_helpers { open_game, toss }

with test_tabs

test "the page fits a small phone either way up, a tablet and a desktop" {
  tab = open_game()
  toss(tab, 55, 66, 8)
  for (width, height) in [(320, 560), (667, 375), (768, 1024), (1920, 1080)] {
    tab.resize(width, height)
    wait(200ms)
    for part in ["html", ".game > header", ".cards", ".controls"] {
      expect not tab.overflows_horizontally(css(part))
    }

    button = tab.bounding_box("Toss")
    expect button.y + button.height <= F64(height)
  }
}

test "the garden is beside the round, and New game opens with its field in sight, on any screen" {
  tab = open_game(garden: 100)
  toss(tab, 15, 0, 0)
  for (width, height) in [(320, 560), (667, 375), (768, 1024), (1920, 1080)] {
    tab.resize(width, height)
    wait(200ms)
    (garden, round) = (tab.bounding_box(css(".garden")), tab.bounding_box(css(".round")))
    expect tab.is_visible("Garden 100") and garden.y == round.y
    expect round.x + round.width <= tab.bounding_box("New game").x
    expect not tab.overflows_horizontally(css(".game > header"))

    tab.click("New game")
    wait(500ms)
    expect not tab.overflows_horizontally(css("dialog"))
    expect tab.bounding_box("Garden").y > tab.bounding_box(css("dialog")).y
    tab.click("Cancel")
  }
}
