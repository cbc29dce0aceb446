// Following another tab's strokes, and catching up with those that were missed.
import test_tabs { css }
import ./player { aim, balls, first_route, open_game, putt, refusal, totals }
import ./stored_progress { overwrite, progress_with, saved_card }

with test_tabs

test "two tabs keep each other's rounds, and the page opens at the set that was played last" {
  first = open_game()
  second = open_game("/?set=2")
  aim(first, 180, 9)
  first.click("Putt")
  putt(second, 180, 1)
  putt(second, 180, 1)
  expect first.is_visible("Set 1: Sound Check")
  expect totals(open_game()) == "2 strokes · par 7 · total wait 0"
  expect balls(open_game("/?set=1"))[0] == "250 651"
}

test "two tabs on one set share a round, so the idle one can't undo an arrival" {
  first = open_game()
  second = open_game()
  putt(first, -27, 45)
  putt(second, 180, 1)
  for tab in [first, second, open_game()] {
    expect totals(tab) == "2 strokes · par 6 · total wait 1"
  }
}

test "a putt in a tab that missed a save doesn't bring arrived balls back" {
  tab = open_game()
  overwrite(tab, progress_with(first_route[..3]), is_heard: false)
  tab.click("Putt")
  expect saved_card(tab) == first_route[..3]
  expect tab.texts(css(".arrival")) == ["Stroke 3", "Not yet", "Stroke 1", "Stroke 3", "Stroke 2"]
  expect tab.is_visible(refusal)
  putt(tab, -126, 53)
  expect saved_card(tab) == first_route
}

test "a tab that missed a save catches up even if nothing more can be saved" {
  tab = open_game()
  overwrite(tab, progress_with(first_route[..3]), is_heard: false)
  tab.set_storage_full(true)
  putt(tab, 180, 1)
  putt(tab, -126, 53)
  expect totals(tab) == "4 strokes · par 6 · total wait 7"
}

test "a tab that couldn't save keeps its own round, and doesn't save it over another tab's" {
  tab = open_game()
  tab.set_storage_full(true)
  putt(tab, -27, 45)
  tab.set_storage_full(false)
  overwrite(tab, progress_with(first_route[..3]))
  putt(tab, 180, 1)
  expect totals(tab) == "2 strokes · par 6 · total wait 1" and saved_card(tab) == first_route[..3]
}
