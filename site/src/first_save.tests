import test_tabs { css }
import ./page_helpers { blank_tab, first_save_key, news, open_game }

with test_tabs

test "the sound stays off after a reload" {
  tab = open_game()
  expect tab.attribute("Sound", "aria-pressed") == "true"
  tab.click("Sound")
  tab.reload()
  expect tab.attribute("Sound", "aria-pressed") == "false"
}

test "a browser that has only best scores and the sound setting keeps them, and has lost no game" {
  tab = blank_tab()
  tab.store(:local, first_save_key, `{"best_solo":4,"best_against_robin":9,"is_muted":true}`)
  tab.visit("/")
  expect news(tab).starts_with("Drag anywhere")
  expect tab.attribute("Sound", "aria-pressed") == "false"
  tab.click("New game")
  expect tab.texts(css(".best")) == ["Your best is 9.", "Your best is 4."]
}
