import test_tabs { BrowserTab, TestColor, becomes_true, css, wait }
import ./art/lettering
import ./art/tree { sign_center }
import ./checkpoint
import ./game { Game }
import ./gardens { branches_in }
import ./page_helpers {
  blank_tab, can_toss, color_of, heading, is_bark, kept_game_key, news, open_game, open_page,
  set_aim, side_up, start_game, toss,
}
import ./physics/aim { hand }
import ./rules/plane { distance }

with test_tabs

fn is_new_game_open(tab: BrowserTab) -> Bool { tab.is_visible("Surprise me") }

test "with no garden in the address, a fresh browser plays garden 1 as it always was" {
  set_time_limit(120s)
  tab = open_page()
  expect tab.is_visible("Garden 1") and tab.address() == "/?garden=1"
  tab.click("New game")
  tab.click("Two players")
  for (arc, power, tumble) in [
    (54, 58, 6), (42, 66, 8), (45, 26, 8), (45, 30, 0), (55, 60, 5), (54, 58, 6),
  ] {
    toss(tab, arc, power, tumble)
  }

  expect tab.texts(css(".banked")) == ["11", "9"]
}

test "an address with anything but a whole number from 1 to 100 names no garden" {
  tab = open_page(address: "/?garden={each("101", "oak", "0", "4.5", "")}")
  expect heading(tab) == "Garden 1 / Round 1 of 3 · The Apple Tree / You / Robin"
  expect tab.address() == "/?garden=1" and not is_new_game_open(tab)
}

test "a garden's number may begin with zeros, in the address and in New game" {
  tab = open_page(address: "/?garden=007")
  expect heading(tab) == "Garden 7 / Round 1 of 3 · The Apple Tree / You / Robin"
  expect tab.address() == "/?garden=7"
  tab.click("New game")
  tab.type("Garden", "0100")
  tab.click("Solo")
  expect heading(tab) == "Garden 100 / Round 1 of 3 · The Apple Tree / You"
}

test "a link shows each fresh browser the same tree, with its numbers rising from the hand" {
  set_time_limit(120s)
  tab = open_page(address: "/?garden=42", browser: each("mine", "my friend's"))
  expect heading(tab) == "Garden 42 / Round 1 of 3 · The Apple Tree / You / Robin"
  expect tab.address() == "/?garden=42" and not is_new_game_open(tab)

  tab.resize(1000, 860, pixel_ratio: 2.0)
  wait(200ms)
  branches = branches_in(42, :apple).sorted_by(branch => distance(hand, branch.center))
  expect branches.all(branch => is_bark(color_of(tab, branch.center)))
  expect not branches_in(1, :apple).all(branch => is_bark(color_of(tab, branch.center)))
  cream = TestColor { r: 255, g: 246, b: 223, a: 255 }
  expect branches.map(branch => lettering.read(tab, sign_center(branch, 1.0), (7, 7), cream))
    == ["1", "2", "3"]
}

test "a toss in a linked garden ends alike in two browsers, though one is reloaded in mid-flight" {
  set_time_limit(120s)
  (mine, friends) =
    (open_page(address: "/?garden=42"), open_page(address: "/?garden=42", browser: "my friend's"))
  for tab in [mine, friends] {
    start_game(tab, "Two players", 42)
    set_aim(tab, 54, 58, 6)
    tab.click("Toss")
  }

  wait(500ms)
  friends.reload()
  expect not is_new_game_open(friends) and not can_toss(friends)
  expect becomes_true(20s, () => can_toss(mine) and can_toss(friends))
  expect friends.screen() == mine.screen() and mine.count(css(".thrown")) == 1
  expect kept_game(friends) == kept_game(mine)
}

fn kept_game(tab: BrowserTab) -> Game {
  text = tab.stored(:local, kept_game_key) else panic("no game was kept")
  checkpoint.read(text)?.game else panic("it was refused")
}

test "a link to another garden offers it over the kept game, which goes on unless that's taken" {
  tab = open_game()
  toss(tab, 45, 26, 8)
  tab.visit("/?garden=7")
  expect tab.value("Garden") == "7" and tab.is_focused("Cancel")
  tab.click("Cancel")
  expect tab.texts(css(".gold .at-stake")) == ["+4 at stake"] and side_up(tab) == "Berry"
  expect tab.address() == "/?garden=1"

  tab.visit("/?garden=7")
  tab.click("Solo")
  for _ in 0..2 {
    expect heading(tab) == "Garden 7 / Round 1 of 3 · The Apple Tree / You"
    expect tab.count(css(".thrown")) == 0 and tab.address() == "/?garden=7"
    expect not is_new_game_open(tab)
    tab.reload()
  }
}

test "an address that names no garden gets the kept game, in its own" {
  tab = open_game(mode: "Solo", garden: 7)
  tab.visit(each("/", "/?garden=oak"))
  expect heading(tab) == "Garden 7 / Round 1 of 3 · The Apple Tree / You"
  expect tab.address() == "/?garden=7" and not is_new_game_open(tab)
}

test "a reloaded tab comes back to the game that another began, and is offered its own garden" {
  first = open_game(garden: 7)
  start_game(open_page(), "Solo", 9)
  expect first.address() == "/?garden=7"
  first.reload()
  expect heading(first) == "Garden 9 / Round 1 of 3 · The Apple Tree / You"
  expect first.value("Garden") == "7"
}

test "a damaged game gives way to one in the linked garden, and the news says so" {
  tab = blank_tab()
  tab.store(:local, kept_game_key, "damaged")
  tab.visit("/?garden=42")
  expect heading(tab) == "Garden 42 / Round 1 of 3 · The Apple Tree / You / Robin"
  expect news(tab) == "The last game couldn’t be restored, so this is a new one."
  expect not is_new_game_open(tab)
}

test "changing garden adds no step for Back" {
  tab = open_page(address: "/?garden=5")
  tab.visit("/?garden=6")
  for garden in [7, 8] { start_game(tab, "Solo", garden) }
  expect tab.address() == "/?garden=8"

  // This is the first visit's address, whose garden is offered over the kept game.
  tab.back()
  expect tab.value("Garden") == "5"
}
