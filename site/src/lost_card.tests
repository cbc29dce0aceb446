// What becomes of an open round when its saved card is erased or damaged.
import test_tabs { BrowserTab, css, wait }
import ./player {
  aim, balls, first_route, let_balls_stop, open_game, progress_with, putt, refusal, reload,
  saved_card, shown_aim, start_over, tees, totals,
}
import ./rules/stroke { Stroke }

with test_tabs

const two_strokes = "2 strokes · par 6 · total wait 1"
const three_strokes = "3 strokes · par 6 · total wait 3"

// Ola has arrived on the first stroke, and Rory on the second.
fn in_mid_round() -> BrowserTab {
  tab = open_game()
  putt(tab, -45, 70)
  putt(tab, -63, 70)
  tab
}

fn spoil(tab: BrowserTab, sound: Str, spoiled: Str) {
  text = tab.stored(:local, "progress") else panic("nothing was saved")
  expect text.contains(sound)
  tab.store(:local, "progress", text.replace(sound, spoiled))
}

test "a round outlives erased progress, and its next putt saves the whole card" {
  tab = in_mid_round()
  before = balls(tab)
  tab.store(:local, "progress", none)
  wait(1s)
  expect balls(tab) == before and totals(tab) == two_strokes
  expect tab.stored(:local, "progress") is none
  putt(tab, 36, 38)
  expect tab.texts(css(".arrival")) == ["Stroke 3", "Not yet", "Stroke 1", "Stroke 3", "Stroke 2"]
  expect totals(tab) == three_strokes
  reload(tab)
  expect totals(tab) == three_strokes
}

test "a ball stays arrived when the saved stroke that brought it in is spoiled" {
  tab = in_mid_round()
  spoil(tab, `-63,"strength":70`, `-63,"strength":900`)
  expect tab.texts(css(".member-rory .stamp")) == ["Arrived on stroke 2"]
  putt(tab, 36, 38)
  reload(tab)
  expect totals(tab) == three_strokes
}

test "a round that was erased outlives a save of another set, and can start over" {
  tab = in_mid_round()
  tab.store(:local, "progress", none)
  putt(open_game("/?set=2"), 180, 1)
  expect totals(tab) == two_strokes
  start_over(tab)
  expect balls(tab) == tees and not tab.is_visible(refusal)
  expect totals(open_game("/?set=2")) == "1 stroke · par 7 · total wait 0"
}

test "another tab's fresh start is followed" {
  tab = in_mid_round()
  other = open_game("/?set=1")
  start_over(other)
  expect [tab, other].map(totals) == ["0 strokes · par 6 · total wait 0"; 2]
}

test "erasing and then reloading gives a clean start" {
  tab = in_mid_round()
  tab.store(:local, "progress", none)
  reload(tab)
  expect balls(tab) == tees and tab.stored(:local, "progress") is none
}

type Loss = erased | not_json | no_cards | no_number | not_a_card | first_stroke | second_stroke

fn lose(tab: BrowserTab, loss: Loss, is_heard: Bool = true) {
  text = tab.stored(:local, "progress") else panic("nothing was saved")
  left: Text? = match loss {
    :erased => none
    :not_json => text.first_bytes(40)
    :no_cards => text.replace(`"cards"`, `"carts"`)
    :no_number => text.replace("[[1,", "[[null,")
    :not_a_card => text.replace("[[1,", `[[1,"banjo",`)
    :first_stroke => text.replace("-45", "-450")
    :second_stroke => text.replace("-63", "-630")
  }

  expect left != text
  tab.store(:local, "progress", left, is_heard: is_heard)
}

fn after_strokes(count: Int) -> BrowserTab {
  open_game("/?set=1", progress: progress_with(first_route[..count]))
}

test "however a card is lost, the round stands, and a putt, Play again and Start over all work" {
  set_time_limit(240s)
  (loss, is_heard) = (each(Loss.all), each(true, false))
  tab = after_strokes(3)
  before = balls(tab)
  lose(tab, loss, is_heard: is_heard)
  expect balls(tab) == before and totals(tab) == three_strokes
  aim(tab, -126, 53)
  tab.click("Putt")
  expect saved_card(tab) == first_route and not tab.is_visible(refusal)

  let_balls_stop()
  lose(tab, loss, is_heard: is_heard)
  tab.click("Play again")
  expect balls(tab) == tees and saved_card(tab).is_empty() and not tab.is_visible(refusal)

  for stroke in first_route[..2] { putt(tab, stroke.angle, stroke.strength) }
  lose(tab, loss, is_heard: is_heard)
  start_over(tab)
  expect balls(tab) == tees and saved_card(tab).is_empty() and not tab.is_visible(refusal)
}

test "however a card is lost, a save of another set isn't followed, and a fresh start is" {
  set_time_limit(240s)
  (tab, other, elsewhere) = (after_strokes(2), open_game("/?set=1"), open_game("/?set=2"))
  lose(tab, each(Loss.all), is_heard: each(true, false))
  elsewhere.click("Putt")
  expect [tab, other].map(totals) == [two_strokes; 2]
  start_over(other)
  expect balls(other) == tees and balls(tab) == tees
}

test "however a card is lost, a round that another tab then saves is followed" {
  set_time_limit(240s)
  tab = after_strokes(3)
  lose(tab, each(Loss.all))
  other = open_game("/?set=1")

  // The first of these makes a card that's a shorter start of this tab's.
  played = if balls(other) == tees { 0 } else { 1 }
  stroke = each(first_route[played], Stroke { angle: 180, strength: 9 })
  putt(other, stroke.angle, stroke.strength)
  expect saved_card(tab) == first_route[..played] + [stroke]
  expect balls(tab) == balls(other) and totals(tab) == totals(other)
}

test "losing a card interrupts neither a roll nor the aim" {
  tab = after_strokes(2)
  aim(tab, 36, 38)
  tab.click("Putt")
  lose(tab, each(:erased, :second_stroke))
  expect tab.is_disabled("Putt") and shown_aim(tab) == "36° right 38%"
  let_balls_stop()
  expect totals(tab) == three_strokes
}

test "a damaged card that still has another tab's strokes is followed, and isn't torn up" {
  tab = after_strokes(2)
  is_heard = each(true, false)
  damaged = progress_with(first_route).replace("-126", "-1260")
  tab.store(:local, "progress", damaged, is_heard: is_heard)
  if not is_heard { start_over(tab) }
  expect totals(tab) == three_strokes and tab.is_visible(refusal) == not is_heard
}
