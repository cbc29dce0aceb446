import test_tabs { BrowserTab, css, open_tab, wait }
import time
import ../player {
  balls, choose, finish_first_set, let_balls_stop, open_game, play_tip, reload, tees, totals,
}

with test_tabs

test "a chosen set has its own address, which gives a friend the same greens" {
  tab = open_game()
  choose(tab, "Sets")
  choose(tab, "Set 2: Garage Days")
  wait(100ms)
  expect tab.address() == "/?set=2"
  expect totals(tab) == "0 strokes · par 7 · total wait 0"
  friend = open_tab("/?set=2", browser: "phone")
  wait(100ms)
  expect balls(friend) == balls(tab) and balls(tab) != tees
  tab.back()
  wait(100ms)
  expect tab.is_visible("Set 1: Sound Check") and balls(tab) == tees
}

test "a set that's opened because it was played last has its own address too" {
  tab = open_game(progress: `{"last_set":2}`)
  expect tab.is_visible("Set 2: Garage Days")
  expect open_tab(tab.address(), browser: "phone").is_visible("Set 2: Garage Days")
}

test "a reload stays on its set, though another tab has played another" {
  tab = open_game()
  open_game("/?set=2").click("Putt")
  tab.reload()
  expect tab.is_visible("Set 1: Sound Check")
}

test "a stroke that's still rolling isn't carried into another set" {
  tab = open_game()
  tab.click("Putt")
  choose(tab, "Sets")
  choose(tab, "Set 2: Garage Days")
  expect tab.count(css(".green")) == 0
  let_balls_stop()
  expect totals(tab) == "0 strokes · par 7 · total wait 0"
}

test "today's set is named for today" {
  tab = open_game()
  choose(tab, "Sets")
  choose(tab, "Today's set")
  wait(100ms)
  expect tab.is_visible("The set for {time.date(Clock.now())}")
  expect tab.count(css(".ball")) == 5
}

test "an address that names no set opens the first" {
  tab = open_game("/?set=banjo&from=dex")
  expect tab.is_visible("Set 1: Sound Check") and tab.address() == "/?set=1&from=dex"
}

test "a finished set leads to the next" {
  tab = open_game()
  finish_first_set(tab)
  choose(tab, "Next set")
  wait(100ms)
  expect tab.is_visible("Set 2: Garage Days") and tab.count(css(".musician")) == 0
}

fn expect_random_set(tab: BrowserTab) {
  number = tab.address().strip_prefix("/?set=")?.to_int() else panic("the address names no set")
  expect 1000 <= number <= 999_999 and tab.texts(css("hgroup p")) == ["Set {number}"]
  expect totals(tab).starts_with("0 strokes")
}

test "after the last set of the tour, Next set opens a random one" {
  set_time_limit(120s)
  tab = open_game("/?set=9")
  for _ in 0..8 { play_tip(tab) }
  expect totals(tab) == "8 strokes · par 12 · total wait 10 · 8 tips"
  choose(tab, "Next set")
  wait(100ms)
  expect_random_set(tab)
}

test "Surprise me opens a random set, which a reload keeps" {
  set_time_limit(120s)
  tab = open_game()
  choose(tab, "Sets")
  choose(tab, "Surprise me")
  wait(100ms)
  expect_random_set(tab)
  before = (tab.address(), totals(tab), balls(tab))
  reload(tab)
  expect (tab.address(), totals(tab), balls(tab)) == before and not balls(tab).has("gone")
}
