// Start over and Play again.
import random
import test_tabs { BrowserTab, css, wait }
import ./player {
  after_playing, aim, ask, balls, blank_card, choose, finish_first_set, first_route, let_balls_stop,
  open_game, play, putt, refusal, reload, start_over, tees, totals, two_misses, unheard_by,
}
import ./stored_progress {
  card_losses, damage, no_cards, no_tallies, overwrite, progress_with, saved_card, saved_text,
}

with test_tabs

const one_stroke = "1 stroke · par 6 · total wait 0"

// In one tab.

test "starting over asks first" {
  tab = open_game()
  expect tab.is_disabled("Start over")
  putt(tab, 180, 9)
  choose(tab, "Start over")
  choose(tab, "Keep playing")
  expect balls(tab)[0] == "250 651"
}

test "starting over while the balls roll leaves nothing of that stroke" {
  tab = open_game()
  tab.click("Putt")
  choose(tab, "Start over")
  choose(tab, "Tear up the card")
  expect balls(tab) == tees
  let_balls_stop()
  expect balls(tab) == tees and totals(tab) == blank_card
}

test "Start over's question about one set can't tear up the card of another" {
  tab = open_game()
  putt(tab, 180, 9)
  choose(tab, "Sets")
  choose(tab, "Set 2: Garage Days")
  wait(100ms)
  putt(tab, 180, 1)
  choose(tab, "Start over")
  tab.back()
  wait(100ms)
  expect not tab.is_visible("Tear up the card")
  expect balls(tab)[0] == "250 651"
}

test "a fresh start is saved, and keeps the best score" {
  tab = open_game()
  finish_first_set(tab)
  choose(tab, "Play again")
  reload(tab)
  expect balls(tab) == tees
  choose(tab, "Sets")
  expect tab.texts(css(".best")) == ["4 strokes, wait 7"]
  expect tab.count(css("li:first-child .disc-platinum")) == 1
}

test "a saved card that runs on past the reunion can still be played again" {
  tab = open_game(progress: progress_with(first_route + first_route))
  choose(tab, "Play again")
  expect balls(tab) == tees and saved_card(tab).is_empty()
}

// With another tab on the same round.

test "another tab's fresh start is followed" {
  tab = after_playing(first_route[..2])
  other = open_game("/?set=1")
  start_over(other)
  expect [tab, other].map(totals) == [blank_card; 2]
}

test "Play again in a tab that missed a save doesn't tear up the next round" {
  tab = open_game(progress: progress_with(first_route))
  overwrite(tab, progress_with(first_route[..2]), is_heard: false)
  choose(tab, "Play again")
  expect saved_card(tab) == first_route[..2]
  expect totals(tab) == "2 strokes · par 6 · total wait 1" and tab.is_visible(refusal)
}

test "a tab that has missed Start over is refused a putt, a mulligan or a tip, and catches up" {
  set_time_limit(120s)
  tab = after_playing(two_misses)
  other = unheard_by(tab, start_over)
  aim(tab, 180, 1)
  tab.click(each("Putt", "Mulligan", "Ask the roadie"))
  expect tab.is_visible(refusal) and balls(tab) == tees
  expect [tab, other].map(totals) == [blank_card; 2]
  expect saved_text(tab) == saved_text(other)
  if each(true, false) { reload(tab) }
  expect totals(tab) == blank_card
  putt(tab, -45, 70)
  expect totals(tab) == one_stroke
}

test "a tab that has missed the end of its round and Play again is refused a putt" {
  tab = open_game(progress: progress_with(first_route[..3]))
  _ = unheard_by(tab, other => {
    putt(other, -126, 53)
    choose(other, "Play again")
  })

  tab.click("Putt")
  expect tab.is_visible(refusal) and totals(tab) == blank_card
}

// After the save has been erased or damaged.

test "a tab can start over after its progress is erased or spoiled without its hearing" {
  tab = open_game(progress: progress_with(first_route))
  overwrite(tab, each(none, "banjo", `{}`), is_heard: false)
  choose(tab, "Play again")
  expect balls(tab) == tees
}

test "a round that was erased outlives a save of another set, and can start over" {
  tab = after_playing(first_route[..2])
  damage(tab, :erased)
  putt(open_game("/?set=2"), 180, 1)
  expect totals(tab) == "2 strokes · par 6 · total wait 1"
  start_over(tab)
  expect balls(tab) == tees and not tab.is_visible(refusal)
  expect totals(open_game("/?set=2")) == "1 stroke · par 7 · total wait 0"
}

test "a round that began with Start over still outlives erased progress" {
  tab = open_game()
  putt(tab, 0, 25)
  start_over(tab)
  play(tab, two_misses)
  damage(tab, :erased, is_heard: each(true, false))
  putt(tab, 180, 1)
  expect not tab.is_visible(refusal)
  reload(tab)
  expect totals(tab) == "3 strokes · par 6 · total wait 0"
}

test "a round stays torn up though the tab that did it had opened a save with no tallies" {
  tab = open_game()
  putt(tab, 0, 25)
  start_over(tab)
  putt(tab, 0, 25)
  damage(tab, no_tallies)
  _ = unheard_by(tab, start_over)
  tab.click("Putt")
  expect tab.is_visible(refusal) and totals(tab) == blank_card
}

test "however a card is lost, Play again and Start over work" {
  set_time_limit(240s)
  (loss, is_heard) = (each(card_losses), each(true, false))
  tab = open_game(progress: progress_with(first_route[..3]))
  damage(tab, loss, is_heard: is_heard)
  putt(tab, -126, 53)
  damage(tab, loss, is_heard: is_heard)
  choose(tab, "Play again")
  expect balls(tab) == tees and saved_card(tab).is_empty() and not tab.is_visible(refusal)

  play(tab, first_route[..2])
  damage(tab, loss, is_heard: is_heard)
  start_over(tab)
  expect balls(tab) == tees and saved_card(tab).is_empty() and not tab.is_visible(refusal)
}

test "however a card is lost, a save of another set isn't followed, and a fresh start is" {
  set_time_limit(240s)
  tab = open_game(progress: progress_with(first_route[..2]))
  (other, elsewhere) = (open_game("/?set=1"), open_game("/?set=2"))
  damage(tab, each(card_losses), is_heard: each(true, false))
  elsewhere.click("Putt")
  expect [tab, other].map(totals) == ["2 strokes · par 6 · total wait 1"; 2]
  start_over(other)
  expect balls(other) == tees and balls(tab) == tees
}

test "a damaged card that still has another tab's strokes is followed, and isn't torn up" {
  tab = open_game(progress: progress_with(first_route[..2]))
  is_heard = each(true, false)
  overwrite(tab, progress_with(first_route), is_heard: false)
  damage(tab, :spoiled("-126", "-1260"), is_heard: is_heard)
  if not is_heard { start_over(tab) }
  expect totals(tab) == "3 strokes · par 6 · total wait 3"
    and tab.is_visible(refusal) == not is_heard
}

// While the question is open.

fn with_question_open() -> BrowserTab {
  tab = open_game()
  putt(tab, 0, 25)
  choose(tab, "Start over")
  tab
}

test "a yes to Start over doesn't tear up a round that another tab has begun since the question" {
  (tab, other) = (with_question_open(), open_game())
  start_over(other)
  putt(other, -45, 70)
  putt(other, -63, 70)
  choose(tab, "Tear up the card")
  expect tab.is_visible(refusal)
  for either in [tab, other] {
    expect totals(either) == "2 strokes · par 6 · total wait 1"
    expect balls(either).map(ball => ball == "gone") == [false, false, true, false, true]
  }

  start_over(tab)
  expect [tab, other].map(totals) == [blank_card; 2]
}

test "a yes to Start over is refused after another tab's putt, or its new round with that card" {
  (tab, other) = (with_question_open(), open_game())
  is_new_round = each(false, true)
  if is_new_round { start_over(other) }
  if is_new_round { putt(other, 0, 25) } else { putt(other, 90, 40) }
  choose(tab, "Tear up the card")
  card = if is_new_round { one_stroke } else { "2 strokes · par 6 · total wait 0" }
  expect tab.is_visible(refusal) and [tab, other].map(totals) == [card; 2]
}

type Aside = tip | other_set | erasure

test "a tip, play on another set or a lost save doesn't stop a yes to Start over" {
  (tab, other) = (with_question_open(), open_game())
  match each(Aside.all) {
    :tip => ask(other)
    :other_set => putt(open_game("/?set=3"), 0, 25)
    :erasure => damage(tab, :erased)
  }

  choose(tab, "Tear up the card")
  expect not tab.is_visible(refusal) and [tab, other].map(totals) == [blank_card; 2]
}

test "a yes to Start over is refused if all that's left of another tab's fresh start is its tally" {
  tab = with_question_open()
  _ = unheard_by(tab, start_over)
  damage(tab, no_cards, is_heard: each(true, false))
  choose(tab, "Tear up the card")
  expect tab.is_visible(refusal)
  start_over(tab)
  expect totals(tab) == blank_card
}

// A tap brings nobody in, so it can be taken back.
table Move | button: Str      | changes_round: Bool {
  tap      | "Putt"           | true
  mulligan | "Mulligan"       | true
  restart  | "Start over"     | true
  tip      | "Ask the roadie" | false
  reload   | ""               | false
}

// Returns false if the page doesn't allow the move just now.
fn make(tab: BrowserTab, move: Move) -> Bool {
  if move != :reload and tab.is_disabled(move.button) { return false }
  match move {
    :tap => putt(tab, 180, 1)
    :mulligan => tab.click(move.button)
    :restart => start_over(tab)
    :tip => ask(tab)
    :reload => reload(tab)
  }

  true
}

test "whatever another tab does, a yes to Start over counts just if the round is unchanged" {
  set_time_limit(240s)
  var rng = random.new(26)
  (tab, other) = (open_game(), open_game(browser: "other"))
  var answers = Set<(Bool, Bool, Bool)>()
  for turn in 0..32 {
    putt(tab, 180, 1)
    overwrite(other, saved_text(tab))
    choose(tab, "Start over")
    (is_heard, is_erased) = (turn % 2 == 0, turn % 4 < 2)
    var has_changed = false
    for _ in 0..rng.between(1, 3) {
      move = Move.all[rng.below(Move.all.size)]
      if make(other, move) and move.changes_round { has_changed = true }
      overwrite(tab, saved_text(other), is_heard: is_heard)
    }

    // Nobody could know of a move that was both missed and erased.
    if is_erased and (is_heard or not has_changed) { damage(tab, :erased, is_heard: is_heard) }

    before = saved_text(tab)
    choose(tab, "Tear up the card")
    expect tab.is_visible(refusal) == has_changed
    expect totals(tab) == if has_changed { totals(other) } else { blank_card }
    expect (saved_text(tab) == before) == has_changed
    answers.add((has_changed, is_heard, before is none))

    // The message goes.
    wait(1m)
  }

  // Otherwise these moves are too few to try what they're for.
  expect answers.size == 7
}
