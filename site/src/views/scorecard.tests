import test_tabs { css }
import ../player { aim, blank_card, finish_first_set, let_balls_stop, open_game, putt, totals }

with test_tabs

test "the card starts empty" {
  tab = open_game()
  expect totals(tab) == blank_card
  expect tab.texts(css(".arrival")) == ["Not yet"; 5]
  expect tab.texts(css(".wait")) == ["–"; 5]
}

test "a double click counts once, and an early arrival waits a stroke more each time" {
  tab = open_game()
  aim(tab, -27, 45)
  tab.double_click("Putt")
  let_balls_stop()
  expect totals(tab) == "1 stroke · par 6 · total wait 0"
  expect tab.is_visible("Stroke 1. Dex reached the clubhouse! Four are still on the road.")
  putt(tab, 180, 1)
  expect tab.is_visible("Stroke 2. Four are still on the road.")
  putt(tab, 180, 1)
  expect tab.texts(css(".arrival")) == ["Not yet", "Stroke 1", "Not yet", "Not yet", "Not yet"]
  expect tab.texts(css(".wait")) == ["–", "2", "–", "–", "–"]
}

test "a finished card has every arrival and every wait" {
  tab = open_game()
  finish_first_set(tab)
  expect tab.texts(css(".arrival")) == ["Stroke 3", "Stroke 4", "Stroke 1", "Stroke 3", "Stroke 2"]
  expect tab.texts(css(".wait")) == ["1", "0", "3", "1", "2"]
  expect totals(tab) == "4 strokes · par 6 · total wait 7"
  expect tab.is_visible("knitted a scarf") and tab.is_visible("tuned up")
  expect tab.count(css(".journey.member-rory .arriving:nth-child(2)")) == 1
  expect tab.count(css(".journey.member-ola .waiting")) == 3
}
