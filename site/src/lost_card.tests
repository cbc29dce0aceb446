// What becomes of an open round when its saved card is erased or damaged.
import test_tabs { BrowserTab, css, wait }
import ./player { balls, open_game, putt, refusal, tees, totals }

with test_tabs

const two_strokes = "2 strokes · par 6 · total wait 1"
const three_strokes = "3 strokes · par 6 · total wait 3"

// Ola has arrived on the first stroke, and Rory on the second.
fn in_mid_round() -> BrowserTab {
  tab = open_game()
  putt(tab, -45, 70)
  putt(tab, -63, 70)
  tab
}

fn spoil(tab: BrowserTab, sound: Str, spoiled: Str) {
  text = tab.stored(:local, "progress") else panic("nothing was saved")
  expect text.contains(sound)
  tab.store(:local, "progress", text.replace(sound, spoiled))
}

fn start_over(tab: BrowserTab) {
  tab.click("Start over")
  tab.click("Tear up the card")
}

fn reload(tab: BrowserTab) {
  tab.reload()
  wait(100ms)
}

test "a round outlives erased progress, and its next putt saves the whole card" {
  tab = in_mid_round()
  before = balls(tab)
  tab.store(:local, "progress", none)
  wait(1s)
  expect balls(tab) == before and totals(tab) == two_strokes
  expect tab.stored(:local, "progress") is none
  putt(tab, 36, 38)
  expect tab.texts(css(".arrival")) == ["Stroke 3", "Not yet", "Stroke 1", "Stroke 3", "Stroke 2"]
  expect totals(tab) == three_strokes
  reload(tab)
  expect totals(tab) == three_strokes
}

test "a ball stays arrived when the saved stroke that brought it in is spoiled" {
  tab = in_mid_round()
  spoil(tab, `-63,"strength":70`, `-63,"strength":900`)
  expect tab.texts(css(".member-rory .stamp")) == ["Arrived on stroke 2"]
  putt(tab, 36, 38)
  reload(tab)
  expect totals(tab) == three_strokes
}

test "a round that was erased outlives a save of another set, and can start over" {
  tab = in_mid_round()
  tab.store(:local, "progress", none)
  putt(open_game("/?set=2"), 180, 1)
  expect totals(tab) == two_strokes
  start_over(tab)
  expect balls(tab) == tees and not tab.is_visible(refusal)
  expect totals(open_game("/?set=2")) == "1 stroke · par 7 · total wait 0"
}

test "another tab's fresh start is followed" {
  tab = in_mid_round()
  other = open_game("/?set=1")
  start_over(other)
  expect [tab, other].map(totals) == ["0 strokes · par 6 · total wait 0"; 2]
}

test "erasing and then reloading gives a clean start" {
  tab = in_mid_round()
  tab.store(:local, "progress", none)
  reload(tab)
  expect balls(tab) == tees and tab.stored(:local, "progress") is none
}
