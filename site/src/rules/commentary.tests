import ./samples { ladders, nudge }
import ./stroke { Stroke }

fn after(strokes: [Stroke]) -> Text { on_latest_stroke(replay(ladders, strokes)) }

test "the news is of the latest stroke alone" {
  expect after([nudge; 2])
    == "Stroke 2. Marge and Juno reached the clubhouse! They're waiting for Ola and Rory."
  expect after([nudge; 4]) == "Stroke 4. Ola reached the clubhouse! Everyone's here."
  expect after([nudge.adjusted(turn: 90)])
    == "Stroke 1. Juno splashed, and went back. Five are still on the road."
}
