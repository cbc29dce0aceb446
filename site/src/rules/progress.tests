import ./samples { ladders, nudge }
import ./offer

fn after(strokes: [Stroke], tips: Size = 0) -> Session {
  tally = Tally { shown_after: Set.of(List.filled_by(tips, i => i)) }
  Session(offer.check(ladders, [nudge; 4]) else panic("no offer"), card: strokes, tally: tally)
}

fn play_again(edit progress: Progress, strokes: [Stroke], tips: Size = 0) {
  expect progress.tear_up(
    3,
    Session(after([]).offer, card: progress.card(3), tally: progress.tally(3)),
    Clock.now(),
  )

  // As on the page, the new round begins from what the fresh start has saved.
  var session = after(strokes, tips: tips)
  session.merge_tally(progress.tally(3))
  expect progress.record(3, session)
}

test "the best round has the fewest strokes, and then the least waiting" {
  back = Stroke { angle: 180, strength: 1 }
  var progress = Progress {}
  play_again(edit progress, [nudge, nudge, nudge, back, nudge])
  expect progress.bests.get(3) == Score { strokes: 5, wait: 12, award: :gold }
  play_again(edit progress, [back, nudge, nudge, nudge, nudge])
  play_again(edit progress, [nudge, back, nudge, nudge, nudge])
  expect progress.bests.get(3) == Score { strokes: 5, wait: 8, award: :gold }
  play_again(edit progress, [nudge; 4])
  play_again(edit progress, [nudge])
  expect progress.bests.get(3) == Score { strokes: 4, wait: 8, award: :platinum }
}

test "a better record beats fewer strokes, and less waiting beats fewer tips" {
  back = Stroke { angle: 180, strength: 1 }
  var progress = Progress {}
  play_again(edit progress, [nudge; 4], tips: 4)
  expect progress.bests.get(3) == Score { strokes: 4, wait: 8, award: :vinyl, tips: 4 }
  play_again(edit progress, [nudge, nudge, nudge, back, nudge])
  expect progress.bests.get(3) == Score { strokes: 5, wait: 12, award: :gold }
  play_again(edit progress, [back, nudge, nudge, nudge, nudge], tips: 3)
  expect progress.bests.get(3) == Score { strokes: 5, wait: 8, award: :gold, tips: 3 }
  for tips in [1, 2] {
    play_again(edit progress, [back, nudge, nudge, nudge, nudge], tips: tips)
  }

  expect progress.bests.get(3) == Score { strokes: 5, wait: 8, award: :gold, tips: 1 }
}

// It brings nobody in.
const slip = Stroke { angle: 180, strength: 1 }

fn after_mulligan_on(card: [Stroke], tips: Size = 0) -> Progress {
  var progress = Progress {}
  expect progress.record(3, after(card, tips: tips)) and progress.take_mulligan(3, after(card))
  progress
}

test "a mulligan is saved with the shorter card, and keeps tips that only the save has" {
  progress = after_mulligan_on([nudge, slip], tips: 3)
  expect progress.card(3) == [nudge]
  expect progress.tally(3) == Tally { shown_after: Set.of([0, 1, 2]), mulligan: 2 }
}

test "a session that has missed a mulligan can't putt, take another or start over" {
  saved = after_mulligan_on([slip, slip])
  var progress = copy saved
  stale = after(each([slip][..], [slip, slip][..], [slip, slip, slip][..]))
  expect not progress.record(3, stale) and not progress.take_mulligan(3, stale)
  expect not progress.tear_up(3, stale, Clock.now()) and progress == saved
}

test "a session that has missed a stroke can't take back that one, or its own" {
  var progress = Progress {}
  expect progress.record(3, after([slip, each(slip, nudge)]))
  expect not progress.take_mulligan(3, after([slip])) and progress.card(3).size == 2
}

test "a lost card allows a mulligan, unless the tally that's left has had one" {
  var progress = Progress {}
  expect progress.take_mulligan(3, after([nudge, slip])) and progress.card(3) == [nudge]
  progress.cards = Map()
  expect not progress.take_mulligan(3, after([nudge, slip]))
  expect progress.record(3, after([nudge, slip, slip])) and progress.tally(3).mulligan == 2
}

test "a fresh start gives a new mulligan, but not to the round that was given up" {
  var progress = after_mulligan_on([slip, slip])
  expect progress.tear_up(
    3,
    Session(after([]).offer, card: [slip], tally: progress.tally(3)),
    Clock.now(),
  )
  expect not progress.take_mulligan(3, after([slip, slip]))
  expect not progress.record(3, after([slip, slip, slip]))
  expect progress.take_mulligan(3, Session(after([]).offer, card: [slip], tally: progress.tally(3)))
}

test "a session that has missed a fresh start can't tear up the new round, though it's the same" {
  var progress = Progress {}
  expect progress.record(3, after([slip]))
  play_again(edit progress, [slip])
  expect not progress.tear_up(3, after([slip]), Clock.now()) and progress.card(3) == [slip]
}

test "a fresh start is noticed after the clock has been put back" {
  var progress = Progress {}
  expect progress.tear_up(3, after([]), Clock.now() + 24h)
  stale = Session(after([]).offer, card: [slip], tally: progress.tally(3))
  expect progress.record(3, stale) and progress.tear_up(3, stale, Clock.now())
  expect not progress.record(3, stale)
}

const three_strokes: List<Stroke> = [nudge, Stroke { angle: 77, strength: 55 }, nudge]

fn two_sets() -> Progress {
  var progress = Progress { last_set: 8 }
  progress.cards[3] = three_strokes
  progress.cards[8] = [nudge]
  progress.tallies[8] = Tally {
    shown_after: Set.of([0, 1]),
    route: [nudge, nudge.adjusted(turn: 21)],
    mulligan: 2,
  }

  progress.bests[3] = Score { strokes: 6, wait: 2, award: :gold }
  progress.bests[8] = Score { strokes: 4, wait: 7, award: :platinum }
  progress
}

fn damaged(sound: Str, spoiled: Str) -> Progress? {
  from_text(json.encode(two_sets()).replace(sound, spoiled))
}

test "an impossible stroke cuts its own card short, and costs nothing else" {
  var rest = two_sets()
  rest.cards[3] = [nudge]
  rest.cut_short.add(3)
  expect damaged(each("77", "55"), each("900", "-180", "1.5", "1e999", "null", `"x"`, "[]")) == rest
}

test "a card that isn't a list is marked as cut short, and so isn't taken for a fresh start" {
  var rest = two_sets()
  rest.cards[3] = []
  rest.cut_short.add(3)
  expect damaged(",{json.encode(three_strokes)}", each("", ",null", ",7", `,{}`, ",[7]")) == rest
}

test "a best that can't be read costs nothing else" {
  var rest = two_sets()
  _ = rest.bests.swap_remove(3)
  expect damaged("gold", "tin") == rest
}

test "damage to a tally costs no stroke, no best, and no tip or mulligan that can still be read" {
  (sound, spoiled, tally) = each(
    (":21,", ":210,", Tally { shown_after: Set.of([0, 1]), mulligan: 2 }),
    (`"mulligan":2`, `"mulligan":"two"`, Tally { ..two_sets().tally(8), mulligan: 0 }),
    ("[0,1]", "[-1,1]", Tally { ..two_sets().tally(8), shown_after: Set.of([1]) }),
    ("[0,1]", "7", Tally { ..two_sets().tally(8), shown_after: Set() }),
    (`{"shown_after"`, `7,{"shown_after"`, Tally {}),
  )
  var rest = two_sets()
  rest.tallies[8] = tally
  expect damaged(sound, spoiled) == rest
}

test "a best outlives a spoiled count of its tips, and an old one has none" {
  expect damaged(`,"tips":0`, each("", `,"tips":-1`, `,"tips":"two"`, `,"tips":null`)) == two_sets()
}

test "a set's number that can't be read costs only that set" {
  var rest = two_sets()
  _ = rest.cards.swap_remove(3)
  _ = rest.bests.swap_remove(3)
  expect damaged("[3,", each(`["three",`, "[null,", "[")) == rest
}

test "a field that can't be read costs no other" {
  expect damaged(`"last_set":8`, `"last_set":0`) == Progress { ..two_sets(), last_set: 1 }
  expect damaged(`"cards":`, `"cards":7,"x":`) == Progress { ..two_sets(), cards: Map() }
  expect damaged(`"bests":`, `"bests":7,"x":`) == Progress { ..two_sets(), bests: Map() }
  expect damaged(`"tallies":`, `"tallies":7,"x":`) == Progress { ..two_sets(), tallies: Map() }
  expect damaged(`"cut_short":`, `"cut_short":7,"x":`) == two_sets()
}

// This fails if Progress gains a field that `salvage` doesn't read.
test "salvaging sound progress loses none of it" (progress: Progress) {
  expect salvage(json.encode(progress)) == progress
}
