// What a second press, or a key that's held, can do after a toss. Most games here toss 15 0 -24,
// which is called at 0.4 seconds, as soon as any toss is.
import test_tabs { BrowserTab, becomes_true, css, wait }
import ./page_helpers {
  can_toss, chips, let_go, miss, news, open_game, pull_back, shows_snake_in_hand, side_up, sliders,
}

with test_tabs

type Way = click | tap | space | enter | enter_in_slider | drag

// A key is left down.
fn begin(tab: BrowserTab, way: Way) {
  match way {
    :click => tab.click("Toss")
    :tap => tab.tap("Toss")
    :space => tab.key_down("space")
    :enter | :enter_in_slider => {
      tab.focus(if way == :enter { "Toss" } else { "Arc" })
      tab.key_down("enter")
    }
    :drag => {
      tab.point_at(css("canvas"), 500.0, 300.0)
      tab.pointer_down()
      tab.point_at(css("canvas"), 460.0, 310.0)
      tab.pointer_up()
    }
  }
}

fn finish(tab: BrowserTab, way: Way) {
  key = match way {
    :space => "space"
    :enter | :enter_in_slider => "enter"
    else => return
  }

  tab.key_repeat(key)
  tab.key_up(key)
}

test "nothing tosses for three quarters of a second, then or later, and anything does after that" {
  set_time_limit(120s)
  way = each(Way.all)
  tab = open_game(mode: "Solo", has_touch_screen: true)
  for thrown, pause in [200ms, 500ms, 740ms, 760ms] {
    let_go(tab, 15, 0, -24)
    wait(pause)
    begin(tab, way)
    wait(1s)
    finish(tab, way)
    wait(1s)
    expect can_toss(tab) and tab.count(css(".thrown")) == thrown + if pause < 750ms { 1 } else { 2 }
  }
}

test "a slow double click or key press doesn't toss the other player's snake" {
  set_time_limit(120s)
  tab = open_game()
  tab.set_frame_rate(20)
  let_go(tab, 15, 0, -24)
  wait(500ms)
  expect news(tab) == "Gold’s snake ends on the lawn." and side_up(tab) == "Berry"
  expect shows_snake_in_hand(tab)
  if each(true, false) { tab.click("Toss") } else { tab.press("space") }
  wait(5s)
  expect chips(tab) == ["0"] and side_up(tab) == "Berry" and can_toss(tab)
}

test "a second click after a whole second tosses the other player's snake" {
  tab = open_game()
  let_go(tab, 15, 0, -24)
  wait(1s)
  tab.click("Toss")
  wait(5s)
  expect chips(tab) == ["0", "4"] and side_up(tab) == "Gold"
}

test "a drag that's begun too soon to toss still does, if it's let go late enough" {
  tab = open_game()
  let_go(tab, 15, 0, -24)
  wait(500ms)
  pull_back(tab)
  expect sliders(tab) == "37 71 8" and not can_toss(tab)
  wait(500ms)
  tab.pointer_up()
  expect becomes_true(20s, () => news(tab) != "")
  expect news(tab) == "Berry’s snake scores 5: 2 for the branch, and 3 coils."
  expect sliders(tab) == "15 0 -24"
}

test "Space tosses only one snake, whether it's pressed twice or held down" {
  tab = open_game()
  tab.press("space")
  tab.key_down("space")
  expect becomes_true(20s, () => news(tab) != "")
  tab.key_repeat("space")
  tab.key_up("space")
  expect can_toss(tab) and tab.count(css(".thrown")) == 1
}

test "a key that's pressed twice for the last toss leaves the result to be read" {
  set_time_limit(180s)
  key = each("space", "enter")
  tab = open_game()
  for button in ["Next round", "Next round", "Play again"] {
    miss(tab, 5)
    let_go(tab, 15, 0, -24)
    wait(600ms)
    expect tab.is_focused(button)
    tab.press(key)
    wait(200ms)
    expect tab.is_visible(button)
    tab.press(key)
    expect not tab.is_visible(button) and can_toss(tab)
  }
}

test "a key that's held through a round's last toss leaves the result up, until it's pressed again" {
  set_time_limit(180s)
  key = each("space", "enter")
  tab = open_game()
  for button in ["Next round", "Next round", "Play again"] {
    miss(tab, 5)
    tab.key_down(key)
    expect becomes_true(20s, () => tab.is_visible(button))
    tab.key_repeat(key)
    tab.key_up(key)
    expect tab.is_visible(button)
    tab.press(key)
    expect not tab.is_visible(button) and can_toss(tab)
  }
}
