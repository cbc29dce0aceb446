import test_tabs { css, wait }
import ../player { balls, choose, let_balls_stop, open_game, putt, shown_aim, tees, totals }
import ../stored_progress { saved_text }

with test_tabs

test "the builder plays its route to the end, on a card of its own" {
  tab = open_game()
  choose(tab, "Watch the builder")
  expect tab.texts(css(".demonstration li"))
    == ["45° left, 70%", "63° left, 70%", "36° right, 38%", "126° left, 53%"]
  expect tab.attribute(css(".panel .arrow"), "transform") == "rotate(-45)"
  expect tab.is_visible("Here's how the builder did it. Your own round will keep.")
  wait(25s)
  expect tab.is_visible("The builder's card") and tab.count(css(".musician")) == 5
  expect totals(tab) == "4 strokes · par 6 · total wait 7"
  choose(tab, "Back to my round")
  expect balls(tab) == tees and saved_text(tab) is none
}

test "watching the builder, however it's interrupted, leaves the player's round and aim alone" {
  tab = open_game()
  putt(tab, -27, 45)
  mine = balls(tab)
  choose(tab, "Watch the builder")
  expect balls(tab) == tees
  tab.press("left")
  wait(each(500ms, 2s))
  choose(tab, "Back to my round")
  let_balls_stop()
  expect balls(tab) == mine and shown_aim(tab) == "27° left 45%"
  expect totals(tab) == "1 stroke · par 6 · total wait 0"
}
