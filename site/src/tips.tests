// How tips are counted and saved, and that the roadie's promise outlasts a reload.
import test_tabs { css, wait }
import ./player {
  aim, ask, balls, blank_card, choose, finish_first_set, first_route, news, off_the_route,
  open_game, play_tip, promise, putt, refusal, reload, shown_aim, start_over, totals,
}
import ./rules/samples { slip }
import ./rules/tally { Tally }
import ./stored_progress { damage, no_tallies, overwrite, progress_with, saved_card }

with test_tabs

const one_tip = "0 strokes · par 6 · total wait 0 · 1 tip"

test "asking for a tip again is free, even after a reload, and Start over clears the tip" {
  tab = open_game()
  ask(tab)
  aim(tab, 10, 10)
  if each(true, false) { reload(tab) }
  expect totals(tab) == one_tip
  ask(tab)
  expect shown_aim(tab) == "45° left 70%" and totals(tab) == one_tip
  expect news(tab) == "Four more strokes will do it. This one brings in Ola."
  start_over(tab)
  expect totals(tab) == blank_card and tab.is_disabled("Start over")
  reload(tab)
  expect totals(tab) == blank_card
}

test "a tip counts though it isn't played, and only on its own set" {
  tab = open_game()
  ask(tab)
  putt(tab, -27, 45)
  ask(tab)
  expect totals(tab) == "1 stroke · par 6 · total wait 0 · 2 tips"
  expect totals(open_game("/?set=2")) == "0 strokes · par 7 · total wait 0"
}

test "Play again clears the tips" {
  tab = open_game()
  for _ in first_route { play_tip(tab) }
  choose(tab, "Play again")
  expect totals(tab) == blank_card and totals(open_game()) == blank_card
}

test "across reloads each promise is smaller, and everyone arrives within the first" {
  set_time_limit(120s)
  tab = open_game()
  putt(tab, -27, 45)
  ask(tab)
  first = promise(tab)
  for left in reverse 1..=first {
    ask(tab)
    expect promise(tab) == left
    tab.click("Putt")
    reload(tab)
  }

  expect balls(tab) == ["gone"; 5] and saved_card(tab).size == 1 + first
  expect tab.texts(css(".arrival"))[1] == "Stroke 1"
}

test "a saved plan is kept to if it works, and is never promised if it doesn't" {
  // In both, a tip was shown on the tees, and the card has left the builder's route.
  card = first_route[..3] + [slip]
  sound = Tally { shown_after: Set.of([0]), route: card + [slip, first_route[3]] }
  tab = open_game(progress: progress_with(card, tally: sound))
  ask(tab)
  expect promise(tab) == 2 and shown_aim(tab) == "straight down 1%"

  unsound = Tally { shown_after: Set.of([0]), route: [slip, slip] }
  misled = open_game(progress: progress_with([slip], tally: unsound))
  ask(misled)
  promised = promise(misled)
  expect promised > 1
  for _ in 0..promised { play_tip(misled) }
  expect balls(misled) == ["gone"; 5]
}

test "two tabs share a tip, and the round keeps it when its save is erased" {
  (first, second) = (open_game(), open_game())
  ask(first)
  expect [first, second].map(totals) == [one_tip; 2]
  ask(second)
  expect [first, second].map(totals) == [one_tip; 2]
  second.close()
  damage(first, :erased)
  finish_first_set(first)
  for _ in 0..2 {
    expect totals(first) == "4 strokes · par 6 · total wait 7 · 1 tip"
    expect first.is_visible("Gold record!")
    reload(first)
  }
}

test "another tab's tip doesn't disturb this one's aim, and its fresh start clears the tip" {
  (first, second) = (open_game(), open_game())
  aim(second, 10, 10)
  ask(first)
  expect shown_aim(second) == "10° right 10%"
  start_over(second)
  expect [first, second].map(totals) == [blank_card; 2] and news(first).starts_with("Pull back")
  finish_first_set(first)
  expect first.is_visible("Platinum record!") and second.is_visible("Platinum record!")
}

test "after a tip is played in one tab, the other's is the rest of its plan" {
  (first, second) = (open_game(), open_game())
  putt(first, -27, 45)
  ask(first)
  promised = promise(first)
  first.click("Putt")

  // There's no wait, so this can't have come from a search.
  second.click("Ask the roadie")
  expect promise(second) == promised - 1 and totals(first).ends_with("· 2 tips")
}

test "two tabs that search at once get the same tip, which counts once" {
  (first, second) = (open_game(), open_game())
  putt(first, -27, 45)
  for tab in [first, second] { tab.click("Ask the roadie") }
  wait(100ms)
  expect promise(first) == promise(second) and shown_aim(first) == shown_aim(second)
  expect [first, second].map(totals) == ["1 stroke · par 6 · total wait 0 · 1 tip"; 2]
}

test "a tab that has missed a stroke, even during its search, is refused a tip and catches up" {
  card = off_the_route + [slip]
  tab = open_game(progress: progress_with(card[..1]))
  is_searching = each(true, false)
  if is_searching { tab.click("Ask the roadie") }
  overwrite(tab, progress_with(card, tally: Tally {}), is_heard: false)
  if is_searching { wait(100ms) } else { tab.click("Ask the roadie") }
  expect tab.is_visible(refusal) and news(tab) == "Stroke 2. Four are still on the road."
  expect totals(tab) == "2 strokes · par 6 · total wait 1" and totals(open_game()) == totals(tab)
}

test "a tip that a tab has missed still costs its round the record" {
  tab = open_game(progress: progress_with(first_route[..3]))
  tally = Tally { shown_after: Set.of([3]) }
  overwrite(tab, progress_with(first_route[..3], tally: tally), is_heard: false)
  putt(tab, -126, 53)
  expect tab.is_visible("Gold record!") and totals(tab).ends_with("· 1 tip")
  choose(tab, "Sets")
  expect tab.texts(css(".best")) == ["4 strokes, wait 7, 1 tip"]
}

test "a tab that has missed a tip and then a fresh start can't finish the round without that tip" {
  tab = open_game(progress: progress_with(first_route[..3]))
  tally = Tally { shown_after: Set.of([3]) }.after_fresh_start(Clock.now())
  overwrite(tab, progress_with([], tally: tally), is_heard: false)
  aim(tab, -126, 53)
  tab.click("Putt")
  expect tab.is_visible(refusal) and totals(tab) == blank_card
  finish_first_set(tab)
  expect tab.is_visible("Platinum record!")
}

test "an open round keeps tips that are spoiled, even if another tab plays on without them" {
  tab = open_game()
  play_tip(tab)
  ask(tab)
  damage(tab, each(no_tallies, :spoiled(`"shown_after":`, `"x":`), :spoiled("[0,1]", "[0,null]")))
  expect totals(tab) == "1 stroke · par 6 · total wait 0 · 2 tips"
  putt(open_game(), -63, 70)
  expect totals(tab) == "2 strokes · par 6 · total wait 1 · 2 tips"
  putt(tab, 36, 38)
  expect totals(open_game()) == "3 strokes · par 6 · total wait 3 · 2 tips"
}

test "tips go on when nothing can be saved" {
  tab = open_game()
  tab.set_storage_full(true)
  for _ in first_route { play_tip(tab) }
  expect tab.is_visible("Vinyl record!")
  choose(tab, "Play again")
  expect totals(tab) == blank_card
}

test "asking for a tip doesn't take back a stroke that couldn't be saved" {
  tab = open_game()
  putt(tab, -27, 45)
  tab.set_storage_full(true)
  putt(tab, 180, 1)
  before = balls(tab)
  ask(tab)
  expect balls(tab) == before and totals(tab) == "2 strokes · par 6 · total wait 1 · 1 tip"
}

// Asking wakes both the roadie and the task that follows other tabs, and the roadie goes first.
test "a tip that needs no search saves the whole card over a shorter one that the tab hadn't seen" {
  tab = open_game(progress: progress_with(first_route[..2]))
  overwrite(tab, progress_with(first_route[..1]), is_heard: false)
  ask(tab)
  expect totals(tab) == "2 strokes · par 6 · total wait 1 · 1 tip"
  expect saved_card(tab) == first_route[..2]
}
