import test_tabs { open_tab }
import ./player { finish_first_set, open_game }

with test_tabs

test "the sound starts on, and stays off after a reload" {
  tab = open_tab("/")
  expect tab.attribute("Sound", "aria-pressed") == "true"
  tab.click("Sound")
  tab.reload()
  expect tab.attribute("Sound", "aria-pressed") == "false"
}

test "a round can be played to the end with the sound on" {
  set_time_limit(120s)
  tab = open_game()
  tab.click("Sound")
  finish_first_set(tab)
  expect tab.is_visible("Platinum record!")
}
