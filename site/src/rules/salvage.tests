import ./samples { nudge }

const three_strokes: List<Stroke> = [nudge, Stroke { angle: 77, strength: 55 }, nudge]

fn two_sets() -> Progress {
  var progress = Progress { last_set: 8 }
  progress.cards[3] = three_strokes
  progress.cards[8] = [nudge]
  progress.tallies[8] = Tally {
    shown_after: Set.of([0, 1]),
    route: [nudge, nudge.adjusted(turn: 21)],
    mulligan: 2,
  }

  progress.bests[3] = Score { strokes: 6, wait: 2, award: :gold }
  progress.bests[8] = Score { strokes: 4, wait: 7, award: :platinum }
  progress
}

fn damaged(sound: Str, spoiled: Str) -> Progress? {
  from_text(json.encode(two_sets()).replace(sound, spoiled))
}

test "an impossible stroke cuts its own card short, and costs nothing else" {
  var rest = two_sets()
  rest.cards[3] = [nudge]
  rest.cut_short.add(3)
  expect damaged(each("77", "55"), each("900", "-180", "1.5", "1e999", "null", `"x"`, "[]")) == rest
}

test "a card that isn't a list is marked as cut short, and so isn't taken for a fresh start" {
  var rest = two_sets()
  rest.cards[3] = []
  rest.cut_short.add(3)
  expect damaged(",{json.encode(three_strokes)}", each("", ",null", ",7", `,{}`, ",[7]")) == rest
}

test "a best that can't be read costs nothing else" {
  var rest = two_sets()
  _ = rest.bests.swap_remove(3)
  expect damaged("gold", "tin") == rest
}

test "damage to a tally costs no stroke, no best, and no tip or mulligan that can still be read" {
  (sound, spoiled, tally) = each(
    (":21,", ":210,", Tally { shown_after: Set.of([0, 1]), mulligan: 2 }),
    (`"mulligan":2`, `"mulligan":"two"`, Tally { ..two_sets().tally(8), mulligan: 0 }),
    ("[0,1]", "[-1,1]", Tally { ..two_sets().tally(8), shown_after: Set.of([1]) }),
    ("[0,1]", "7", Tally { ..two_sets().tally(8), shown_after: Set() }),
    (`{"shown_after"`, `7,{"shown_after"`, Tally {}),
  )
  var rest = two_sets()
  rest.tallies[8] = tally
  expect damaged(sound, spoiled) == rest
}

test "a best outlives a spoiled count of its tips, and an old one has none" {
  expect damaged(`,"tips":0`, each("", `,"tips":-1`, `,"tips":"two"`, `,"tips":null`)) == two_sets()
}

test "a set's number that can't be read costs only that set" {
  var rest = two_sets()
  _ = rest.cards.swap_remove(3)
  _ = rest.bests.swap_remove(3)
  expect damaged("[3,", each(`["three",`, "[null,", "[")) == rest
}

test "a field that can't be read costs no other" {
  expect damaged(`"last_set":8`, `"last_set":0`) == Progress { ..two_sets(), last_set: 1 }
  expect damaged(`"cards":`, `"cards":7,"x":`) == Progress { ..two_sets(), cards: Map() }
  expect damaged(`"bests":`, `"bests":7,"x":`) == Progress { ..two_sets(), bests: Map() }
  expect damaged(`"tallies":`, `"tallies":7,"x":`) == Progress { ..two_sets(), tallies: Map() }
  expect damaged(`"cut_short":`, `"cut_short":7,"x":`) == two_sets()
}

// This fails if Progress gains a field that `by_parts` doesn't read.
test "salvaging sound progress loses none of it" (progress: Progress) {
  expect by_parts(json.encode(progress)) == progress
}
