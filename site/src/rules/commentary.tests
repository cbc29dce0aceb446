import ./samples { ladders, nudge }
import ./stroke { Stroke }

fn after(strokes: [Stroke]) -> Text { on_latest_stroke(replay(ladders, strokes)) }

test "the news is of the latest stroke alone" {
  expect after([nudge; 2])
    == "Stroke 2. Marge and Juno reached the clubhouse! They're waiting for Ola and Rory."
  expect after([nudge; 4]) == "Stroke 4. Ola reached the clubhouse! Everyone's here."
  expect after([nudge.adjusted(turn: 90)])
    == "Stroke 1. Juno splashed, and went back. Five are still on the road."
  expect after([nudge.adjusted(turn: 90), nudge, nudge, nudge.adjusted(turn: -90)])
    == "Stroke 4. Marge reached the clubhouse! Three are still on the road."
}

// A second figure could be read as part of the first, as in "Stroke 2. 4 are…".
test "the stroke's number is the only figure in the news" (first: Stroke, others: List<Stroke>) {
  round = replay(ladders, List.filled(each(0..4), nudge) + [first] + others)
  news = on_latest_stroke(round).strip_prefix("Stroke {round.card.size}. ")
  expect news?.bytes.any(byte => byte.is_digit()) == false
}
