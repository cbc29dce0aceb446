import ../builder/search
import ./green { Spot }
import ./round { replay }
import ./samples { ladders, nudge }

test "a plan makes a tip only if its last stroke brings in the last ball" {
  round = replay(ladders, [nudge])
  expect [0, 1, 2, 3, 4].map(count => check(round, List.filled(count, nudge)) is not none)
    == [false, false, false, true, false]
  expect check(replay(ladders, [nudge; 4]), List.filled(each(0, 1), nudge)) is none
}

test "a plan may have fifteen strokes, and no more" {
  taps = List.filled_by(12, i => Stroke { angle: [-90, 90][i % 2], strength: 1 })
  expect check(replay(ladders, [nudge]), taps + [nudge; 3])?.plan.size == 15
  expect replay(ladders, taps + [nudge; 4]).is_finished()
  expect check(Round(ladders), taps + [nudge; 4]) is none
}

test "a route gives a tip only to a round that has kept to it" {
  expect along(replay(ladders, [nudge]), [nudge; 4])?.plan == [nudge; 3]
  expect along(replay(ladders, [nudge.adjusted(turn: 1)]), [nudge; 4]) is none
  expect along(replay(ladders, [nudge; 2]), [nudge]) is none
}

// Only the first stroke matters to these, so the rest is whatever the search finds.
fn tip_that_begins(first: Stroke) -> Tip {
  rest = search.plan(replay(ladders, [first]), longest_plan - 1) else panic("no plan was found")
  check(Round(ladders), [first] + rest) else panic("the plan was refused")
}

test "a ball that rests exactly a square away is parked, and one that's a hair further isn't" {
  (exact, beyond) = (Stroke { angle: 83, strength: 59 }, Stroke { angle: -131, strength: 13 })
  expect replay(ladders, [exact]).balls[0] == :in_play(Spot { x: 250 + 80, y: 650 - 60 })
  expect replay(ladders, [beyond]).balls[0] == :in_play(Spot { x: 250 - 100, y: 650 + 1 })
  expect tip_that_begins(exact).parked().has(:marge)
  expect not tip_that_begins(beyond).parked().has(:marge)
}
