// What a second press can do soon after a toss. Each game here tosses 15 0 -24, which is called at
// 0.4 seconds, as soon as any toss is.
import test_tabs { BrowserTab, css, wait }
import ./page_helpers { can_toss, let_go, miss, open_game }

with test_tabs

type Way = click | tap | space | enter | enter_in_slider | drag

// A key is left down.
fn begin(tab: BrowserTab, way: Way) {
  match way {
    :click => tab.click("Toss")
    :tap => tab.tap("Toss")
    :space => tab.key_down("space")
    :enter | :enter_in_slider => {
      tab.focus(if way == :enter { "Toss" } else { "Arc" })
      tab.key_down("enter")
    }
    :drag => {
      tab.point_at(css("canvas"), 500.0, 300.0)
      tab.pointer_down()
      tab.point_at(css("canvas"), 460.0, 310.0)
      tab.pointer_up()
    }
  }
}

fn finish(tab: BrowserTab, way: Way) {
  key = match way {
    :space => "space"
    :enter | :enter_in_slider => "enter"
    else => return
  }

  tab.key_repeat(key)
  tab.key_up(key)
}

test "nothing tosses for three quarters of a second, then or later, and anything does after that" {
  set_time_limit(120s)
  way = each(Way.all)
  tab = open_game(mode: "Solo", has_touch_screen: true)
  for thrown, pause in [200ms, 500ms, 740ms, 760ms] {
    let_go(tab, 15, 0, -24)
    wait(pause)
    begin(tab, way)
    wait(1s)
    finish(tab, way)
    wait(1s)
    expect can_toss(tab) and tab.count(css(".thrown")) == thrown + if pause < 750ms { 1 } else { 2 }
  }
}

test "a key that's pressed twice for the last toss leaves the result to be read" {
  set_time_limit(180s)
  key = each("space", "enter")
  tab = open_game()
  for button in ["Next round", "Next round", "Play again"] {
    miss(tab, 5)
    let_go(tab, 15, 0, -24)
    wait(600ms)
    expect tab.is_focused(button)
    tab.press(key)
    wait(200ms)
    expect tab.is_visible(button)
    tab.press(key)
    expect not tab.is_visible(button) and can_toss(tab)
  }
}
