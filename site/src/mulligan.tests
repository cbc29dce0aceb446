// Taking a stroke back, and what the page then shows and saves.
import test_tabs { BrowserTab, css, wait }
import ./player {
  aim, ask, balls, blank_card, choose, first_route, let_balls_stop, news, off_the_route, open_game,
  play, play_tip, putt, refusal, reload, shown_aim, start_over, tees, totals, two_misses,
}
import ./rules/samples { slip }
import ./rules/stroke { Stroke }
import ./rules/tally { Tally }
import ./stored_progress {
  damage, no_cards, no_tallies, overwrite, progress_with, saved_card, saved_text,
}

with test_tabs

const none_and_mulligan = "0 strokes · par 6 · total wait 0 · mulligan used"
const two_and_mulligan = "2 strokes · par 6 · total wait 0 · mulligan used"

test "a mulligan waits for the balls to stop, puts them and the aim back, and Start over clears it" {
  tab = open_game()
  expect tab.is_disabled("Mulligan")
  tab.click("Putt")
  expect tab.is_disabled("Mulligan")
  let_balls_stop()
  expect news(tab).contains("Juno splashed")
  aim(tab, 10, 10)
  tab.click("Mulligan")
  expect balls(tab) == tees and shown_aim(tab) == "straight up 25%"
  expect news(tab) == "Mulligan! Play stroke 1 again." and totals(tab) == none_and_mulligan
  start_over(tab)
  expect totals(tab) == blank_card and tab.is_disabled("Start over")
  putt(tab, 0, 25)
  expect not tab.is_disabled("Mulligan")
}

test "after a mulligan Space plays the stroke again, and there's no second, even after a reload" {
  tab = open_game()
  putt(tab, 0, 25)
  after_first = balls(tab)
  putt(tab, 90, 40)
  after_second = balls(tab)
  tab.click("Mulligan")
  expect balls(tab) == after_first and news(tab) == "Mulligan! Play stroke 2 again."
  expect tab.is_disabled("Mulligan")
  tab.press("space")
  let_balls_stop()
  for _ in 0..2 {
    expect balls(tab) == after_second and totals(tab) == two_and_mulligan
    expect news(tab) == "Stroke 2. Five are still on the road."
    expect tab.is_disabled("Mulligan")
    reload(tab)
  }
}

test "a double click on Mulligan takes back one stroke, and Space still putts" {
  tab = open_game(progress: progress_with(two_misses))
  tab.point_at("Mulligan", 10.0, 10.0)
  for _ in 0..2 {
    tab.pointer_down()
    tab.pointer_up()
  }

  expect saved_card(tab) == two_misses[..1]
  tab.press("space")
  expect saved_card(tab) == two_misses
}

test "a mulligan costs no record, isn't in a best or the shared text, and Play again gives another" {
  tab = open_game()
  putt(tab, -45, 70)
  putt(tab, 90, 40)
  expect totals(tab) == "2 strokes · par 6 · total wait 1"
  tab.click("Mulligan")
  expect totals(tab) == "1 stroke · par 6 · total wait 0 · mulligan used"
  play(tab, first_route[1..])
  expect totals(tab) == "4 strokes · par 6 · total wait 7 · mulligan used"
  expect tab.is_visible("Platinum record!")
  choose(tab, "Share")
  shared = tab.copied() else panic("nothing was copied")
  expect shared.contains("\n4 strokes, par 6\n") and not shared.contains("ulligan")
  choose(tab, "Sets")
  expect tab.texts(css(".best")) == ["4 strokes, wait 7"]
  choose(tab, "Close")
  choose(tab, "Play again")
  putt(tab, 0, 25)
  expect not tab.is_disabled("Mulligan")
}

test "a stroke that brought someone in can't be taken back, and the mulligan keeps" {
  tab = open_game()
  putt(tab, -45, 70)
  expect tab.is_disabled("Mulligan")
  putt(tab, 90, 40)
  tab.click("Mulligan")
  expect saved_card(tab) == first_route[..1]
  expect tab.texts(css(".stamp")) == ["Arrived on stroke 1"] and balls(tab)[2] == "gone"
}

test "a mulligan clears a tip from view, but it stays counted, and the next is a new one" {
  tab = open_game("/?set=3")
  ask(tab)
  tab.press("space")
  let_balls_stop()
  ask(tab)
  tab.click("Mulligan")
  expect news(tab) == "Mulligan! Play stroke 1 again." and shown_aim(tab) == "54° right 70%"
  expect totals(tab) == "0 strokes · par 7 · total wait 0 · 2 tips · mulligan used"
  putt(tab, 180, 30)
  for _ in 0..2 { ask(tab) }
  expect totals(tab) == "1 stroke · par 7 · total wait 0 · 3 tips · mulligan used"
  reload(tab)
  expect totals(tab) == "1 stroke · par 7 · total wait 0 · 3 tips · mulligan used"
}

test "a mulligan calls off the roadie's search" {
  tab = open_game(progress: progress_with(two_misses))
  tab.click("Ask the roadie")
  expect news(tab) == "The roadie is pacing it out…"
  tab.click("Mulligan")

  // The search would be over by now.
  wait(1s)
  expect news(tab) == "Mulligan! Play stroke 2 again." and shown_aim(tab) == "90° right 40%"
  expect totals(tab) == "1 stroke · par 6 · total wait 0 · mulligan used"
}

test "a mulligan is saved at once, and is still the news after a reload or a look at the builder" {
  tab = open_game(progress: progress_with(two_misses[..1]))
  tab.click("Mulligan")
  reload(tab)
  choose(tab, "Watch the builder")
  expect totals(tab) == blank_card and news(tab).starts_with("Here's how")
  choose(tab, "Back to my round")
  expect totals(tab) == none_and_mulligan and news(tab) == "Mulligan! Play stroke 1 again."
  expect totals(open_game("/?set=2")) == "0 strokes · par 7 · total wait 0"
}

// This is how the release before the mulligan saved those two strokes.
const old_save =
  `{"last_set":1,"cards":[[1,[{"angle":0,"strength":25},{"angle":90,"strength":40}]]],`
    + `"bests":[],"cut_short":[],"tallies":[[1,{"shown_after":[],"route":[],"clearings":0}]]}`

test "an old save has its mulligan, and the round keeps it when its save is erased" {
  tab = open_game(progress: old_save)
  tab.click("Mulligan")
  damage(tab, :erased, is_heard: each(true, false))
  putt(tab, 90, 40)
  reload(tab)
  expect totals(tab) == two_and_mulligan
}

test "a round has just one mulligan even when nothing can be saved" {
  tab = open_game(progress: progress_with(two_misses))
  tab.set_storage_full(true)
  tab.click("Mulligan")
  putt(tab, 90, 40)
  expect totals(tab) == two_and_mulligan
  expect tab.is_disabled("Mulligan")
  tab.set_storage_full(false)
  putt(tab, 180, 1)
  expect totals(open_game()) == "3 strokes · par 6 · total wait 0 · mulligan used"
}

test "two tabs share one mulligan, and a fresh start gives both a new one" {
  (first, second) = (open_game(), open_game())
  putt(first, 90, 40)
  second.click("Mulligan")
  for tab in [first, second] {
    expect balls(tab) == tees and totals(tab) == none_and_mulligan
    expect news(tab) == "Mulligan! Play stroke 1 again."
  }

  if each(true, false) {
    putt(first, 0, 25)
    expect first.is_disabled("Mulligan") and second.is_disabled("Mulligan")
  }

  start_over(first)
  putt(second, 0, 25)
  expect not first.is_disabled("Mulligan") and not second.is_disabled("Mulligan")
}

// The other tab has taken back this one's stroke, or one of its own, or has since played again.
test "a tab that has missed a mulligan is refused whatever it tries, and catches up" {
  set_time_limit(120s)
  (count, taken_back): (Size, Size) = each((1, 2), (2, 3), (2, 2))
  text = progress_with(two_misses[..count], tally: Tally { mulligan: taken_back })
  tab = open_game(progress: progress_with(two_misses))
  overwrite(tab, text, is_heard: false)
  button = each("Putt", "Mulligan", "Ask the roadie", "Start over")
  if button == "Start over" { start_over(tab) } else { tab.click(button) }
  expect tab.is_visible(refusal)
  let_balls_stop()
  expect saved_text(tab) == text and tab.is_disabled("Mulligan")
  expect totals(tab) == "{count.with_noun("stroke")} · par 6 · total wait 0 · mulligan used"
  expect balls(tab) == balls(open_game())
}

test "a tab that has missed a stroke is refused its mulligan, and still has it" {
  tab = open_game(progress: progress_with(two_misses[..1]))
  overwrite(tab, progress_with(two_misses), is_heard: false)
  tab.click("Mulligan")
  expect tab.is_visible(refusal) and totals(tab) == "2 strokes · par 6 · total wait 0"
  tab.click("Mulligan")
  expect saved_card(tab) == two_misses[..1]
}

test "there's no second mulligan for a tab that missed the first, though the card is then lost" {
  tab = open_game(progress: progress_with(two_misses))
  overwrite(tab, progress_with(two_misses[..1], tally: Tally { mulligan: 2 }), is_heard: false)
  damage(tab, no_cards, is_heard: each(true, false))
  tab.click("Mulligan")
  expect tab.is_visible(refusal) and totals(tab) == two_and_mulligan and tab.is_disabled("Mulligan")
}

test "another tab's mulligan clears a tip from view, even if the balls lie as they did" {
  tab = open_game(progress: progress_with(two_misses[..1]))
  ask(tab)
  overwrite(tab, progress_with(two_misses[..1], tally: Tally { mulligan: 2 }))
  expect news(tab) == "Mulligan! Play stroke 2 again."
  ask(tab)
  expect totals(tab) == "1 stroke · par 6 · total wait 0 · 2 tips · mulligan used"
}

test "another tab's mulligan doesn't take back a tip that the save had lost" {
  tab = open_game(progress: progress_with(two_misses))
  ask(tab)
  if each(true, false) {
    damage(tab, no_tallies)
    open_game().click("Mulligan")
  } else {
    // This tab learns of it only when its putt is refused.
    overwrite(tab, progress_with(two_misses[..1], tally: Tally { mulligan: 2 }), is_heard: false)
    putt(tab, 180, 1)
  }

  expect totals(tab) == "1 stroke · par 6 · total wait 0 · 1 tip · mulligan used"
}

test "an open round keeps a mulligan that the save has lost, even if another tab plays on" {
  tab = open_game(progress: progress_with(two_misses))
  tab.click("Mulligan")
  damage(tab, no_tallies)
  other = open_game()
  putt(other, 90, 40)
  expect totals(tab) == two_and_mulligan and tab.is_disabled("Mulligan")
  putt(tab, 180, 1)
  expect other.is_disabled("Mulligan")
}

fn advice(tab: BrowserTab) -> (Text, Text) {
  ask(tab)
  (news(tab), shown_aim(tab))
}

test "a plan that was made after a slip goes with it, whichever tab takes it back" {
  tab = open_game(progress: progress_with(off_the_route))
  unspoiled = advice(tab)
  start_over(tab)
  other = open_game()
  putt(tab, -27, 45)
  putt(tab, 180, 1)
  ask(tab)
  [tab, other][each(0, 1)].click("Mulligan")
  expect advice(tab) == unspoiled and advice(other) == unspoiled
}

// No search would find this plan, which wastes its first three strokes.
test "after a mulligan, the plan that was promised before the stroke is the plan again" {
  set_time_limit(120s)
  card = first_route[..3] + [slip]
  route = card + [slip, Stroke { angle: 0, strength: 1 }, slip, first_route[3]]
  tab = open_game(progress: progress_with(card, tally: Tally { shown_after: Set.of([4]), route }))
  other = open_game()
  play_tip(tab)
  promised = advice(tab)
  expect promised.0.starts_with("Three more strokes")
  if each(true, false) { play_tip(tab) } else { putt(tab, 90, 1) }
  for _ in 0..2 { ask(tab) }
  [tab, other][each(0, 1)].click("Mulligan")
  if each(true, false) { reload(tab) }
  expect advice(tab) == promised
}
