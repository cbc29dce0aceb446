import test_tabs { css }
import ./player { aim, balls, let_balls_stop, open_game, saved_card, shown_aim, tees }

with test_tabs

test "the arrow keys aim, and Space putts" {
  tab = open_game()
  for key in ["shift+left", "shift+left", "right", "shift+down", "up", "up", "down"] {
    tab.press(key)
  }

  expect shown_aim(tab) == "19° left 16%"
  expect tab.attribute(css(".panel .arrow"), "transform") == "rotate(-19)"
  expect tab.attribute(css(".panel .arrow"), "d")?.starts_with("M0 0V-16") == true
  tab.press("space")
  let_balls_stop()
  expect balls(tab) != tees
}

test "holding Space down plays one stroke" {
  tab = open_game()
  aim(tab, 180, 2)
  tab.key_down("space")
  let_balls_stop()
  tab.key_repeat("space")
  tab.key_up("space")
  let_balls_stop()
  expect balls(tab)[0] == "250 572"
}

test "an arrow key on the Strength slider doesn't turn the stroke" {
  tab = open_game()
  tab.press_in("Strength", "right")
  expect shown_aim(tab) == "straight up 26%"
}

test "Space plays a stroke that was aimed while the balls were rolling" {
  tab = open_game()
  for button in ["Putt", "How to play", "Let's play"] { tab.click(button) }
  tab.press("left")
  let_balls_stop()
  tab.press("space")
  expect saved_card(tab).map(stroke => stroke.angle) == [0, -1]
}
