import test_tabs { css }
import ../player { balls, choose, let_balls_stop, open_game, shown_aim, tees }

with test_tabs

test "keys don't reach the game while the help is open" {
  tab = open_game()
  choose(tab, "How to play")
  expect tab.has_text(css("dl.shortcuts"), "Turn left")
  tab.press("left")
  tab.press("space")
  choose(tab, "Let's play")
  let_balls_stop()
  expect balls(tab) == tees and shown_aim(tab) == "straight up 25%"
}

test "the help explains the roadie, parking and the records" {
  tab = open_game()
  choose(tab, "How to play")
  for words in ["Ask the roadie", "park one ball", "three tips at most", "no tips for platinum"] {
    expect tab.has_text(css("dialog"), words)
  }
}

test "the help explains the mulligan and its limits" {
  tab = open_game()
  choose(tab, "How to play")
  for words in ["Once a round, Mulligan", "costs no record", "brought someone in can't"] {
    expect tab.has_text(css("dialog"), words)
  }

  expect not tab.has_text(css("dialog"), "no mulligans")
}
