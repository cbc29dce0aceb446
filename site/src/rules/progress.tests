import ./samples { ladders, nudge, slip }
import ./offer

fn after(strokes: [Stroke], tips: Size = 0) -> Session {
  tally = Tally { shown_after: Set.of(List.filled_by(tips, i => i)) }
  Session(offer.check(ladders, [nudge; 4]) else panic("no offer"), card: strokes, tally: tally)
}

fn play_again(edit progress: Progress, strokes: [Stroke], tips: Size = 0) {
  expect progress.tear_up(
    3,
    Session(after([]).offer, card: progress.card(3), tally: progress.tally(3)),
    Clock.now(),
  )

  // As on the page, the new round begins from what the fresh start has saved.
  var session = after(strokes, tips: tips)
  session.merge_tally(progress.tally(3))
  expect progress.record(3, session)
}

test "the best round has the fewest strokes, and then the least waiting" {
  var progress = Progress {}
  play_again(edit progress, [nudge, nudge, nudge, slip, nudge])
  expect progress.bests.get(3) == Score { strokes: 5, wait: 12, award: :gold }
  play_again(edit progress, [slip, nudge, nudge, nudge, nudge])
  play_again(edit progress, [nudge, slip, nudge, nudge, nudge])
  expect progress.bests.get(3) == Score { strokes: 5, wait: 8, award: :gold }
  play_again(edit progress, [nudge; 4])
  play_again(edit progress, [nudge])
  expect progress.bests.get(3) == Score { strokes: 4, wait: 8, award: :platinum }
}

test "a better record beats fewer strokes, and less waiting beats fewer tips" {
  var progress = Progress {}
  play_again(edit progress, [nudge; 4], tips: 4)
  expect progress.bests.get(3) == Score { strokes: 4, wait: 8, award: :vinyl, tips: 4 }
  play_again(edit progress, [nudge, nudge, nudge, slip, nudge])
  expect progress.bests.get(3) == Score { strokes: 5, wait: 12, award: :gold }
  play_again(edit progress, [slip, nudge, nudge, nudge, nudge], tips: 3)
  expect progress.bests.get(3) == Score { strokes: 5, wait: 8, award: :gold, tips: 3 }
  for tips in [1, 2] {
    play_again(edit progress, [slip, nudge, nudge, nudge, nudge], tips: tips)
  }

  expect progress.bests.get(3) == Score { strokes: 5, wait: 8, award: :gold, tips: 1 }
}

fn after_mulligan_on(card: [Stroke], tips: Size = 0) -> Progress {
  var progress = Progress {}
  expect progress.record(3, after(card, tips: tips)) and progress.take_mulligan(3, after(card))
  progress
}

test "a mulligan is saved with the shorter card, and keeps tips that only the save has" {
  progress = after_mulligan_on([nudge, slip], tips: 3)
  expect progress.card(3) == [nudge]
  expect progress.tally(3) == Tally { shown_after: Set.of([0, 1, 2]), mulligan: 2 }
}

test "a session that has missed a mulligan can't putt, take another or start over" {
  saved = after_mulligan_on([slip, slip])
  var progress = copy saved
  stale = after(each([slip][..], [slip, slip][..], [slip, slip, slip][..]))
  expect not progress.record(3, stale) and not progress.take_mulligan(3, stale)
  expect not progress.tear_up(3, stale, Clock.now()) and progress == saved
}

test "a session that has missed a stroke can't take back that one, or its own" {
  var progress = Progress {}
  expect progress.record(3, after([slip, each(slip, nudge)]))
  expect not progress.take_mulligan(3, after([slip])) and progress.card(3).size == 2
}

test "a lost card allows a mulligan, unless the tally that's left has had one" {
  var progress = Progress {}
  expect progress.take_mulligan(3, after([nudge, slip])) and progress.card(3) == [nudge]
  progress.cards = Map()
  expect not progress.take_mulligan(3, after([nudge, slip]))
  expect progress.record(3, after([nudge, slip, slip])) and progress.tally(3).mulligan == 2
}

test "a fresh start gives a new mulligan, but not to the round that was given up" {
  var progress = after_mulligan_on([slip, slip])
  expect progress.tear_up(
    3,
    Session(after([]).offer, card: [slip], tally: progress.tally(3)),
    Clock.now(),
  )
  expect not progress.take_mulligan(3, after([slip, slip]))
  expect not progress.record(3, after([slip, slip, slip]))
  expect progress.take_mulligan(3, Session(after([]).offer, card: [slip], tally: progress.tally(3)))
}

test "a session that has missed a fresh start can't tear up the new round, though it's the same" {
  var progress = Progress {}
  expect progress.record(3, after([slip]))
  play_again(edit progress, [slip])
  expect not progress.tear_up(3, after([slip]), Clock.now()) and progress.card(3) == [slip]
}

test "a fresh start is noticed after the clock has been put back" {
  var progress = Progress {}
  expect progress.tear_up(3, after([]), Clock.now() + 24h)
  stale = Session(after([]).offer, card: [slip], tally: progress.tally(3))
  expect progress.record(3, stale) and progress.tear_up(3, stale, Clock.now())
  expect not progress.record(3, stale)
}
