import test_tabs { css, wait }
import ../player { balls, finish_first_set, let_balls_stop, open_game, putt, tees, totals }

with test_tabs

test "a finished round gets its verdict, takes no more strokes, and can be played again" {
  tab = open_game()
  finish_first_set(tab)
  tab.press("space")
  let_balls_stop()
  expect tab.is_visible("Platinum record!")
  expect tab.texts(css(".verdict")) == ["Together in 4 strokes, 2 under par. The builder took 4."]
  tab.click("Play again")
  expect balls(tab) == tees and totals(tab) == "0 strokes · par 6 · total wait 0"
}

test "a finished green shows a trail for each stroke that its ball took" {
  tab = open_game()
  finish_first_set(tab)
  expect tab.count(css(".member-ola .trail")) == 1 and tab.count(css(".member-dex .trail")) == 4
  expect tab.attribute(css(".member-ola .trail"), "d")?.starts_with("M250 550L244 544L") == true
}

test "starting over asks first" {
  tab = open_game()
  expect tab.is_disabled("Start over")
  putt(tab, 180, 9)
  tab.click("Start over")
  tab.click("Keep playing")
  expect balls(tab)[0] == "250 651"
}

test "starting over while the balls roll leaves nothing of that stroke" {
  tab = open_game()
  tab.click("Putt")
  tab.click("Start over")
  tab.click("Tear up the card")
  expect balls(tab) == tees
  let_balls_stop()
  expect balls(tab) == tees and totals(tab) == "0 strokes · par 6 · total wait 0"
}

test "a slower round is told of the best one" {
  tab = open_game()
  finish_first_set(tab)
  tab.click("Play again")
  for angle in [180, 0] { putt(tab, angle, 9) }
  finish_first_set(tab)
  expect tab.is_visible("Gold record!")
  expect tab.texts(css(".verdict"))
    == ["Together in 6 strokes, right on par. The builder took 4. Your best is 4."]
}

test "a question about one set can't tear up the card of another" {
  tab = open_game()
  putt(tab, 180, 9)
  tab.click("Sets")
  tab.click("Set 2: Garage Days")
  wait(100ms)
  putt(tab, 180, 1)
  tab.click("Start over")
  tab.back()
  wait(100ms)
  expect not tab.is_visible("Tear up the card")
  expect balls(tab)[0] == "250 651"
}

test "Share copies the card, with a link to the set" {
  tab = open_game()
  finish_first_set(tab)
  tab.click("Share")
  lines = (tab.copied() else "").lines()
  expect lines[1..8] == [
    "Set 1: Sound Check", "4 strokes, par 6",
    "🟩🟩🎤☕ Marge", "🟩🟩🟩🥁 Dex", "🎸☕☕☕ Ola", "🟩🟩🎹☕ Juno", "🟩🎸☕☕ Rory",
  ]
  expect lines[8].starts_with("http") and lines[8].ends_with("/?set=1")
}
