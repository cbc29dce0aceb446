// Starting over, when another tab has the same round open.
import random
import test_tabs { BrowserTab, wait }
import ./player {
  after_playing, aim, ask, balls, blank_card, first_route, open_game, play, putt, refusal, reload,
  start_over, tees, totals, two_misses, unheard_by,
}
import ./stored_progress { damage, no_cards, no_tallies, overwrite, progress_with, saved_text }

with test_tabs

const one_stroke = "1 stroke · par 6 · total wait 0"

test "a tab that has missed Start over is refused a putt, a mulligan or a tip, and catches up" {
  set_time_limit(120s)
  tab = after_playing(two_misses)
  other = unheard_by(tab, start_over)
  aim(tab, 180, 1)
  tab.click(each("Putt", "Mulligan", "Ask the roadie"))
  expect tab.is_visible(refusal) and balls(tab) == tees
  expect [tab, other].map(totals) == [blank_card; 2]
  expect saved_text(tab) == saved_text(other)
  if each(true, false) { reload(tab) }
  expect totals(tab) == blank_card
  putt(tab, -45, 70)
  expect totals(tab) == one_stroke
}

test "so is one that has missed the end of its round, and Play again" {
  tab = open_game(progress: progress_with(first_route[..3]))
  _ = unheard_by(tab, other => {
    putt(other, -126, 53)
    other.click("Play again")
  })

  tab.click("Putt")
  expect tab.is_visible(refusal) and totals(tab) == blank_card
}

test "a round that began with Start over still outlives erased progress" {
  tab = open_game()
  putt(tab, 0, 25)
  start_over(tab)
  play(tab, two_misses)
  damage(tab, :erased, is_heard: each(true, false))
  putt(tab, 180, 1)
  expect not tab.is_visible(refusal)
  reload(tab)
  expect totals(tab) == "3 strokes · par 6 · total wait 0"
}

test "a round stays torn up though the tab that did it had opened a save with no tallies" {
  tab = open_game()
  putt(tab, 0, 25)
  start_over(tab)
  putt(tab, 0, 25)
  damage(tab, no_tallies)
  _ = unheard_by(tab, start_over)
  tab.click("Putt")
  expect tab.is_visible(refusal) and totals(tab) == blank_card
}

// The wait is so that the answer can't be half of a double click.
fn open_question(tab: BrowserTab) {
  tab.click("Start over")
  wait(1s)
}

fn with_question_open() -> BrowserTab {
  tab = open_game()
  putt(tab, 0, 25)
  open_question(tab)
  tab
}

test "a yes doesn't tear up a round that another tab has begun since the question" {
  (tab, other) = (with_question_open(), open_game())
  start_over(other)
  putt(other, -45, 70)
  putt(other, -63, 70)
  tab.click("Tear up the card")
  expect tab.is_visible(refusal)
  for either in [tab, other] {
    expect totals(either) == "2 strokes · par 6 · total wait 1"
    expect balls(either).map(ball => ball == "gone") == [false, false, true, false, true]
  }

  start_over(tab)
  expect [tab, other].map(totals) == [blank_card; 2]
}

test "a yes is refused after another tab's putt, or its new round with the same card" {
  (tab, other) = (with_question_open(), open_game())
  is_new_round = each(false, true)
  if is_new_round { start_over(other) }
  if is_new_round { putt(other, 0, 25) } else { putt(other, 90, 40) }
  tab.click("Tear up the card")
  card = if is_new_round { one_stroke } else { "2 strokes · par 6 · total wait 0" }
  expect tab.is_visible(refusal) and [tab, other].map(totals) == [card; 2]
}

type Aside = tip | other_set | erasure

test "a tip, play on another set or a lost save doesn't stop a yes" {
  (tab, other) = (with_question_open(), open_game())
  match each(Aside.all) {
    :tip => ask(other)
    :other_set => putt(open_game("/?set=3"), 0, 25)
    :erasure => damage(tab, :erased)
  }

  tab.click("Tear up the card")
  expect not tab.is_visible(refusal) and [tab, other].map(totals) == [blank_card; 2]
}

test "a yes is refused if all that's left of another tab's fresh start is its tally" {
  tab = with_question_open()
  _ = unheard_by(tab, start_over)
  damage(tab, no_cards, is_heard: each(true, false))
  tab.click("Tear up the card")
  expect tab.is_visible(refusal)
  start_over(tab)
  expect totals(tab) == blank_card
}

// A tap brings nobody in, so it can be taken back.
table Move | button: Str      | changes_round: Bool {
  tap      | "Putt"           | true
  mulligan | "Mulligan"       | true
  restart  | "Start over"     | true
  tip      | "Ask the roadie" | false
  reload   | ""               | false
}

// Returns false if the page doesn't allow the move just now.
fn make(tab: BrowserTab, move: Move) -> Bool {
  if move != :reload and tab.is_disabled(move.button) { return false }
  match move {
    :tap => putt(tab, 180, 1)
    :mulligan => tab.click(move.button)
    :restart => start_over(tab)
    :tip => ask(tab)
    :reload => reload(tab)
  }

  wait(1s)
  true
}

test "whatever another tab does meanwhile, a yes counts just if the round stands as it did" {
  set_time_limit(240s)
  var rng = random.new(26)
  (tab, other) = (open_game(), open_game(browser: "other"))
  var answers = Set<(Bool, Bool, Bool)>()
  for turn in 0..32 {
    putt(tab, 180, 1)
    overwrite(other, saved_text(tab))
    open_question(tab)
    (is_heard, is_erased) = (turn % 2 == 0, turn % 4 < 2)
    var has_changed = false
    for _ in 0..rng.between(1, 3) {
      move = Move.all[rng.below(Move.all.size)]
      if make(other, move) and move.changes_round { has_changed = true }
      overwrite(tab, saved_text(other), is_heard: is_heard)
    }

    // Nobody could know of a move that was both missed and erased.
    if is_erased and (is_heard or not has_changed) { damage(tab, :erased, is_heard: is_heard) }

    before = saved_text(tab)
    tab.click("Tear up the card")
    expect tab.is_visible(refusal) == has_changed
    expect totals(tab) == if has_changed { totals(other) } else { blank_card }
    expect (saved_text(tab) == before) == has_changed
    answers.add((has_changed, is_heard, before is none))

    // The message goes.
    wait(1m)
  }

  // Otherwise these moves are too few to try what they're for.
  expect answers.size == 7
}
