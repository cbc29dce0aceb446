// What becomes of an open round when its saved card is erased or damaged.
import test_tabs { css, wait }
import ./player {
  after_playing, aim, balls, first_route, let_balls_stop, open_game, putt, refusal, reload,
  shown_aim, tees, totals,
}
import ./rules/stroke { Stroke }
import ./stored_progress { Damage, card_losses, damage, progress_with, saved_card, saved_text }

with test_tabs

// Ola arrives on the first stroke of the builder's route, and Rory on the second.
const two_of_route = "2 strokes · par 6 · total wait 1"
const three_of_route = "3 strokes · par 6 · total wait 3"

test "a round outlives erased progress, and its next putt saves the whole card" {
  tab = after_playing(first_route[..2])
  before = balls(tab)
  damage(tab, :erased)

  // Nothing comes of it later, either.
  wait(1s)
  expect balls(tab) == before and totals(tab) == two_of_route
  expect saved_text(tab) is none
  putt(tab, 36, 38)
  expect tab.texts(css(".arrival")) == ["Stroke 3", "Not yet", "Stroke 1", "Stroke 3", "Stroke 2"]
  expect totals(tab) == three_of_route
  reload(tab)
  expect totals(tab) == three_of_route
}

test "a ball stays arrived when the saved stroke that brought it in is spoiled" {
  tab = after_playing(first_route[..2])
  damage(tab, :spoiled(`-63,"strength":70`, `-63,"strength":900`))
  expect tab.texts(css(".member-rory .stamp")) == ["Arrived on stroke 2"]
  putt(tab, 36, 38)
  reload(tab)
  expect totals(tab) == three_of_route
}

test "erasing and then reloading gives a clean start" {
  tab = after_playing(first_route[..2])
  damage(tab, :erased)
  reload(tab)
  expect balls(tab) == tees and saved_text(tab) is none
}

test "however a card is lost, the round stands, and a putt saves the whole card" {
  set_time_limit(240s)
  (loss, is_heard) = (each(card_losses), each(true, false))
  tab = open_game(progress: progress_with(first_route[..3]))
  before = balls(tab)
  damage(tab, loss, is_heard: is_heard)
  expect balls(tab) == before and totals(tab) == three_of_route
  aim(tab, -126, 53)
  tab.click("Putt")
  expect saved_card(tab) == first_route and not tab.is_visible(refusal)
}

test "however a card is lost, a round that another tab then saves is followed" {
  set_time_limit(240s)
  tab = open_game(progress: progress_with(first_route[..3]))
  damage(tab, each(card_losses))
  other = open_game("/?set=1")

  // The first of these makes a card that's a shorter start of this tab's.
  played = if balls(other) == tees { 0 } else { 1 }
  stroke = each(first_route[played], Stroke { angle: 180, strength: 9 })
  putt(other, stroke.angle, stroke.strength)
  expect saved_card(tab) == first_route[..played] + [stroke]
  expect balls(tab) == balls(other) and totals(tab) == totals(other)
}

test "losing a card interrupts neither a roll nor the aim" {
  tab = open_game(progress: progress_with(first_route[..2]))
  aim(tab, 36, 38)
  tab.click("Putt")
  damage(tab, each(Damage.erased, :spoiled("-63", "-630")))
  expect tab.is_disabled("Putt") and shown_aim(tab) == "36° right 38%"
  let_balls_stop()
  expect totals(tab) == three_of_route
}
