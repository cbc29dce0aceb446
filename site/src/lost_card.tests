// What becomes of an open round when its saved card is erased or damaged.
import test_tabs { css, wait }
import ./player {
  after_playing, aim, balls, blank_card, first_route, let_balls_stop, open_game, play, putt,
  refusal, reload, shown_aim, start_over, tees, totals,
}
import ./rules/stroke { Stroke }
import ./stored_progress {
  Damage, card_losses, damage, overwrite, progress_with, saved_card, saved_text,
}

with test_tabs

// Ola arrives on the first stroke of the builder's route, and Rory on the second.
const two_of_route = "2 strokes · par 6 · total wait 1"
const three_of_route = "3 strokes · par 6 · total wait 3"

test "a round outlives erased progress, and its next putt saves the whole card" {
  tab = after_playing(first_route[..2])
  before = balls(tab)
  damage(tab, :erased)
  wait(1s)
  expect balls(tab) == before and totals(tab) == two_of_route
  expect saved_text(tab) is none
  putt(tab, 36, 38)
  expect tab.texts(css(".arrival")) == ["Stroke 3", "Not yet", "Stroke 1", "Stroke 3", "Stroke 2"]
  expect totals(tab) == three_of_route
  reload(tab)
  expect totals(tab) == three_of_route
}

test "a ball stays arrived when the saved stroke that brought it in is spoiled" {
  tab = after_playing(first_route[..2])
  damage(tab, :spoiled(`-63,"strength":70`, `-63,"strength":900`))
  expect tab.texts(css(".member-rory .stamp")) == ["Arrived on stroke 2"]
  putt(tab, 36, 38)
  reload(tab)
  expect totals(tab) == three_of_route
}

test "a round that was erased outlives a save of another set, and can start over" {
  tab = after_playing(first_route[..2])
  damage(tab, :erased)
  putt(open_game("/?set=2"), 180, 1)
  expect totals(tab) == two_of_route
  start_over(tab)
  expect balls(tab) == tees and not tab.is_visible(refusal)
  expect totals(open_game("/?set=2")) == "1 stroke · par 7 · total wait 0"
}

test "another tab's fresh start is followed" {
  tab = after_playing(first_route[..2])
  other = open_game("/?set=1")
  start_over(other)
  expect [tab, other].map(totals) == [blank_card; 2]
}

test "erasing and then reloading gives a clean start" {
  tab = after_playing(first_route[..2])
  damage(tab, :erased)
  reload(tab)
  expect balls(tab) == tees and saved_text(tab) is none
}

test "however a card is lost, the round stands, and a putt, Play again and Start over all work" {
  set_time_limit(240s)
  (loss, is_heard) = (each(card_losses), each(true, false))
  tab = open_game(progress: progress_with(first_route[..3]))
  before = balls(tab)
  damage(tab, loss, is_heard: is_heard)
  expect balls(tab) == before and totals(tab) == three_of_route
  aim(tab, -126, 53)
  tab.click("Putt")
  expect saved_card(tab) == first_route and not tab.is_visible(refusal)

  let_balls_stop()
  damage(tab, loss, is_heard: is_heard)
  tab.click("Play again")
  expect balls(tab) == tees and saved_card(tab).is_empty() and not tab.is_visible(refusal)

  play(tab, first_route[..2])
  damage(tab, loss, is_heard: is_heard)
  start_over(tab)
  expect balls(tab) == tees and saved_card(tab).is_empty() and not tab.is_visible(refusal)
}

test "however a card is lost, a save of another set isn't followed, and a fresh start is" {
  set_time_limit(240s)
  (tab, other, elsewhere) = (
    open_game(progress: progress_with(first_route[..2])),
    open_game("/?set=1"),
    open_game("/?set=2"),
  )
  damage(tab, each(card_losses), is_heard: each(true, false))
  elsewhere.click("Putt")
  expect [tab, other].map(totals) == [two_of_route; 2]
  start_over(other)
  expect balls(other) == tees and balls(tab) == tees
}

test "however a card is lost, a round that another tab then saves is followed" {
  set_time_limit(240s)
  tab = open_game(progress: progress_with(first_route[..3]))
  damage(tab, each(card_losses))
  other = open_game("/?set=1")

  // The first of these makes a card that's a shorter start of this tab's.
  played = if balls(other) == tees { 0 } else { 1 }
  stroke = each(first_route[played], Stroke { angle: 180, strength: 9 })
  putt(other, stroke.angle, stroke.strength)
  expect saved_card(tab) == first_route[..played] + [stroke]
  expect balls(tab) == balls(other) and totals(tab) == totals(other)
}

test "losing a card interrupts neither a roll nor the aim" {
  tab = open_game(progress: progress_with(first_route[..2]))
  aim(tab, 36, 38)
  tab.click("Putt")
  damage(tab, each(Damage.erased, :spoiled("-63", "-630")))
  expect tab.is_disabled("Putt") and shown_aim(tab) == "36° right 38%"
  let_balls_stop()
  expect totals(tab) == three_of_route
}

test "a damaged card that still has another tab's strokes is followed, and isn't torn up" {
  tab = open_game(progress: progress_with(first_route[..2]))
  is_heard = each(true, false)
  overwrite(tab, progress_with(first_route), is_heard: false)
  damage(tab, :spoiled("-126", "-1260"), is_heard: is_heard)
  if not is_heard { start_over(tab) }
  expect totals(tab) == three_of_route and tab.is_visible(refusal) == not is_heard
}
