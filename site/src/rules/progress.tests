import ./samples { ladders, nudge }
import ./offer

fn after(strokes: [Stroke]) -> Session {
  Session(offer.check(ladders, [nudge; 4]) else panic("no offer"), card: strokes)
}

test "the best round has the fewest strokes, and then the least waiting" {
  back = Stroke { angle: 180, strength: 1 }
  var progress = Progress {}
  progress.record(3, after([nudge, nudge, nudge, back, nudge]))
  expect progress.bests.get(3) == Score { strokes: 5, wait: 12, award: :gold }
  progress.record(3, after([back, nudge, nudge, nudge, nudge]))
  progress.record(3, after([nudge, back, nudge, nudge, nudge]))
  expect progress.bests.get(3) == Score { strokes: 5, wait: 8, award: :gold }
  progress.record(3, after([nudge; 4]))
  progress.record(3, after([nudge]))
  expect progress.bests.get(3) == Score { strokes: 4, wait: 8, award: :platinum }
}
