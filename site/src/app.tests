import test_tabs { css, open_tab, role, wait }
import ./player { aim, balls, finish_first_set, let_balls_stop, open_game, putt, shown_aim, tees }

with test_tabs

test "no green is shown until the builder has played the set through" {
  tab = open_tab("/")
  expect tab.is_visible("The builder is playing these greens through…")
  expect tab.count(css(".green")) == 0
  wait(100ms)
  expect tab.texts(css(".green strong")) == ["Marge", "Dex", "Ola", "Juno", "Rory"]
  expect tab.count(css(".ball")) == 5
}

test "one putt moves all five balls in the same way" {
  tab = open_game()
  expect balls(tab) == tees
  putt(tab, -90, 3)
  expect shown_aim(tab) == "90° left 3%"
  expect balls(tab) == ["215 550", "315 550", "215 550", "215 550", "215 550"]
}

test "the balls are seen to roll, and Putt does nothing until they stop" {
  tab = open_game()
  aim(tab, 180, 9)
  tab.click("Putt")
  wait(300ms)
  expect "250 560" < balls(tab)[0] < "250 645"
  expect tab.is_disabled("Putt")
  tab.press("enter")
  let_balls_stop()
  expect balls(tab)[0] == "250 651"
  expect not tab.is_disabled("Putt")
}

test "a second stroke is shown from its start too" {
  tab = open_game()
  putt(tab, 180, 9)
  aim(tab, 0, 9)
  tab.click("Putt")
  expect balls(tab)[0] == "250 651"
  wait(300ms)
  expect "250 560" < balls(tab)[0] < "250 645"
}

test "an arrived ball leaves its green, and doesn't come back" {
  tab = open_game()
  putt(tab, -27, 45)
  putt(tab, 180, 100)
  expect balls(tab).map(ball => ball == "gone") == [false, true, false, false, false]
  expect tab.texts(css(".member-dex .stamp")) == ["Arrived on stroke 1"]
}

test "the builder's route works when a person plays it" {
  tab = open_game()
  finish_first_set(tab)
  expect balls(tab).all(ball => ball == "gone")
}

test "a guide's ring is where the ball then stops, even across a slope" {
  tab = open_game()
  aim(tab, 0, 20)
  ring = css(".member-ola .will-rest")
  promised = "{tab.attribute(ring, "cx") else ""} {tab.attribute(ring, "cy") else ""}"
  expect tab.attribute(css(".member-dex .guide"), "d")?.starts_with("M350 550L350 546L") == true
  putt(tab, 0, 20)
  expect balls(tab)[2] == promised and not promised.starts_with("250")
}

test "the guides warn of a splash, and show who will drop" {
  tab = open_game()
  aim(tab, 0, 30)
  expect tab.count(css(".will-splash")) == 1 and tab.count(css(".member-juno .will-splash")) == 1
  expect tab.count(css(".will-drop")) == 0
  aim(tab, -27, 45)
  expect tab.count(css(".will-drop")) == 1 and tab.count(css(".member-dex .will-drop")) == 1
}

test "a bandmate takes the stage once their ball has dropped, and the last starts the party" {
  tab = open_game()
  aim(tab, -45, 70)
  tab.click("Putt")
  expect tab.is_visible(role(:img, "At the clubhouse: Nobody"))
  let_balls_stop()
  expect tab.is_visible(role(:img, "At the clubhouse: Ola"))
  expect tab.texts(css(".absentee")) == ["Marge", "Dex", "Juno", "Rory"]
  expect tab.count(css(".traveled")) == 1 and tab.count(css(".member-ola .traveled")) == 1
  putt(tab, -63, 70)
  putt(tab, 36, 38)
  expect tab.count(css(".reunion")) == 0
  putt(tab, -126, 53)
  expect tab.count(css(".reunion .musician")) == 5
}

test "random clicks and keys don't break the page" {
  set_time_limit(120s)
  open_game().run_random_steps(60)
}
