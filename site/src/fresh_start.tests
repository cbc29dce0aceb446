// Starting over, when another tab has the same round open.
import test_tabs { BrowserTab, wait }
import ./player {
  aim, balls, first_route, open_game, progress_with, putt, refusal, reload, start_over, tees,
  totals, unheard_by,
}

with test_tabs

const on_tees = "0 strokes · par 6 · total wait 0"
const one_stroke = "1 stroke · par 6 · total wait 0"

fn after_two_putts() -> BrowserTab {
  tab = open_game()
  putt(tab, 0, 25)
  putt(tab, 90, 40)
  tab
}

test "a tab that has missed Start over is refused a putt, a mulligan or a tip, and catches up" {
  set_time_limit(120s)
  tab = after_two_putts()
  other = unheard_by(tab, start_over)
  aim(tab, 180, 1)
  tab.click(each("Putt", "Mulligan", "Ask the roadie"))
  expect tab.is_visible(refusal) and balls(tab) == tees
  expect [tab, other].map(totals) == [on_tees; 2]
  expect tab.stored(:local, "progress") == other.stored(:local, "progress")
  if each(true, false) { reload(tab) }
  expect totals(tab) == on_tees
  putt(tab, -45, 70)
  expect totals(tab) == one_stroke
}

test "so is one that has missed the end of its round, and Play again" {
  tab = open_game(progress: progress_with(first_route[..3]))
  _ = unheard_by(tab, other => {
    putt(other, -126, 53)
    other.click("Play again")
  })

  tab.click("Putt")
  expect tab.is_visible(refusal) and totals(tab) == on_tees
}

test "a round that began with Start over still outlives erased progress" {
  tab = open_game()
  putt(tab, 0, 25)
  start_over(tab)
  putt(tab, 0, 25)
  putt(tab, 90, 40)
  tab.store(:local, "progress", none, is_heard: each(true, false))
  putt(tab, 180, 1)
  expect not tab.is_visible(refusal)
  reload(tab)
  expect totals(tab) == "3 strokes · par 6 · total wait 0"
}

test "a round stays torn up though the tab that did it had opened a save with no tallies" {
  tab = open_game()
  putt(tab, 0, 25)
  start_over(tab)
  putt(tab, 0, 25)
  text = tab.stored(:local, "progress") else panic("nothing was saved")
  tab.store(:local, "progress", text.replace(`"tallies":`, `"x":`))
  _ = unheard_by(tab, start_over)
  tab.click("Putt")
  expect tab.is_visible(refusal) and totals(tab) == on_tees
}
