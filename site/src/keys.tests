import test_tabs { css, wait }
import ./player {
  aim, ask, balls, choose, first_route, let_balls_stop, open_game, putt, shown_aim, tees,
}
import ./stored_progress { progress_with, saved_card }

with test_tabs

test "the arrow keys aim, and Space putts" {
  tab = open_game()
  for key in ["shift+left", "shift+left", "right", "shift+down", "up", "up", "down"] {
    tab.press(key)
  }

  expect shown_aim(tab) == "19° left 16%"
  expect tab.attribute(css(".panel .arrow"), "transform") == "rotate(-19)"
  expect tab.attribute(css(".panel .arrow"), "d")?.starts_with("M0 0V-16") == true
  tab.press("space")
  let_balls_stop()
  expect balls(tab) != tees
}

test "holding Space down plays one stroke" {
  tab = open_game()
  aim(tab, 180, 2)
  tab.key_down("space")
  let_balls_stop()
  tab.key_repeat("space")
  tab.key_up("space")
  let_balls_stop()
  expect balls(tab)[0] == "250 572"
}

test "an arrow key on the Strength slider doesn't turn the stroke" {
  tab = open_game()
  tab.press_in("Strength", "right")
  expect shown_aim(tab) == "straight up 26%"
}

test "Space plays a stroke that was aimed while the balls were rolling" {
  tab = open_game()
  tab.click("Putt")
  for button in ["How to play", "Let's play"] { choose(tab, button) }
  tab.press("left")
  let_balls_stop()
  tab.press("space")
  expect saved_card(tab).map(stroke => stroke.angle) == [0, -1]
}

test "an arrow key takes the focus to Putt from any button, even during a roll" {
  tab = open_game()
  tab.click("Putt")
  wait(each(0s, 9s))
  for button in ["Sets", "How to play", "Sound", "Start over", "Watch the builder"] {
    for key in ["left", "shift+up"] {
      tab.press_in(button, key)
      expect tab.is_focused("Putt")
    }
  }

  expect shown_aim(tab) == "5° left 75%"
}

test "an arrow key leaves the focus alone when there's no Putt button" {
  tab = open_game(progress: progress_with(first_route))
  tab.press_in("Watch the builder", "left")
  tab.press("space")
  tab.press("left")
  expect tab.is_focused("Back to my round")
}

test "Space plays a tip, whether or not it took a search" {
  tab = open_game()
  if each(true, false) { putt(tab, -27, 45) }
  ask(tab)
  (before, advised) = (saved_card(tab).size, shown_aim(tab))
  tab.press("space")
  expect saved_card(tab)[before..].map(it => "{it.angle_in_words()} {it.strength}%") == [advised]
}

test "holding Enter on Ask the roadie doesn't play the tip" {
  tab = open_game()
  tab.focus("Ask the roadie")
  tab.key_down("enter")

  // The tip comes, and takes the focus to Putt.
  wait(1s)
  tab.key_repeat("enter")
  tab.key_up("enter")
  expect tab.is_focused("Putt") and saved_card(tab).is_empty()
  tab.press("enter")
  expect saved_card(tab) == first_route[..1]
}

test "the keys turn the aim through straight down, and can't make it harder than 100%" {
  tab = open_game()
  aim(tab, 180, 100)
  tab.focus("Putt")
  tab.press("right")
  expect shown_aim(tab) == "179° left 100%"
  tab.press("shift+up")
  expect shown_aim(tab) == "179° left 100%"
  tab.press("shift+left")
  expect shown_aim(tab) == "171° right 100%"
}
