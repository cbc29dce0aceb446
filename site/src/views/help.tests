import test_tabs { css }
import ../player { balls, let_balls_stop, open_game, shown_aim, tees }

with test_tabs

test "keys don't reach the game while the help is open" {
  tab = open_game()
  tab.click("How to play")
  expect tab.has_text(css("dl.shortcuts"), "Turn left")
  tab.press("left")
  tab.press("space")
  tab.click("Let's play")
  let_balls_stop()
  expect balls(tab) == tees and shown_aim(tab) == "straight up 25%"
}

test "the help explains the roadie, parking and the records" {
  tab = open_game()
  tab.click("How to play")
  for words in ["Ask the roadie", "park one ball", "three tips at most", "no tips for platinum"] {
    expect tab.has_text(css("dialog"), words)
  }
}

test "the help explains the mulligan, and no longer says that there are none" {
  tab = open_game()
  tab.click("How to play")
  for words in ["Once a round, Mulligan", "costs no record", "brought someone in can't"] {
    expect tab.has_text(css("dialog"), words)
  }

  expect not tab.has_text(css("dialog"), "no mulligans")
}

// A window on a 1366x768 screen has some 650 pixels left for the page.
test "Let's play is wholly in sight on a laptop" {
  set_time_limit(120s)
  tab = open_game(has_touch: each(true, false))
  tab.click("How to play")
  for height in [768, 650] {
    tab.resize(1366, height)
    (frame, button) = (tab.bounding_box(css("dialog")), tab.bounding_box("Let's play"))
    expect tab.bounding_box(css("dialog h2")).y >= frame.y >= 0.0
    expect button.y + button.height <= frame.y + frame.height <= F64(height)
  }
}
