import ./samples { ladders, nudge }

test "one stroke moves all five balls alike, and counts once" {
  round = replay(ladders, [Stroke { angle: 180, strength: 2 }])
  expect round.card.size == 1
  for i, ball in round.balls {
    tee = ladders[i].tee.center()
    expect ball == :in_play(Spot { x: tee.x, y: tee.y + 22 })
  }
}

test "each ball arrives on its own stroke, and the last one finishes the round" {
  var round = replay(ladders, [nudge; 3])
  expect not round.is_finished()
  round.play(nudge)
  expect round.is_finished()
  expect round.balls == [:arrived(2), :arrived(1), :arrived(4), :arrived(2), :arrived(3)]
}

expect replay(ladders, [nudge; 9]) == replay(ladders, [nudge; 4])

test "a ball that splashes is put back, with no penalty, while the others move on" {
  round = replay(ladders, [Stroke { angle: 90, strength: 9 }])
  expect round.card.size == 1
  expect round.balls[3] == :in_play(Spot { x: 250, y: 550 })
  expect round.balls[0] == :in_play(Spot { x: 351, y: 650 })
}

test "whatever comes next, an arrived ball stays arrived" (strokes: List<Stroke>) {
  expect replay(ladders, [nudge] + strokes).balls[1] == :arrived(1)
}
