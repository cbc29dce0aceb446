import ../builder/search
import ./offer
import ./samples { ladders, nudge, slip }
import ./stroke { Stroke }

fn after(strokes: [Stroke]) -> Text { on_latest_stroke(replay(ladders, strokes)) }

test "the news is of the latest stroke alone" {
  expect after([nudge; 2])
    == "Stroke 2. Marge and Juno reached the clubhouse! They're waiting for Ola and Rory."
  expect after([nudge; 4]) == "Stroke 4. Ola reached the clubhouse! Everyone's here."
  expect after([nudge.adjusted(turn: 90)])
    == "Stroke 1. Juno splashed, and went back. Five are still on the road."
  expect after([nudge.adjusted(turn: 90), nudge, nudge, nudge.adjusted(turn: -90)])
    == "Stroke 4. Marge reached the clubhouse! Three are still on the road."
}

// A second figure could be read as part of the first, as in "Stroke 2. 4 are…".
test "the stroke's number is the only figure in the news" (first: Stroke, others: List<Stroke>) {
  round = replay(ladders, List.filled(each(0..4), nudge) + [first] + others)
  news = on_latest_stroke(round).strip_prefix("Stroke {round.card.size}. ")
  expect news?.bytes.any(byte => byte.is_digit()) == false
}

fn tip_after(card: [Stroke], plan: [Stroke]) -> Text {
  on_tip(tip.check(replay(ladders, card), plan) else panic("the plan was refused"))
}

// Each of these moves a ball a tenth of a cell, and they undo each other.
fn taps(count: Int) -> List<Stroke> {
  List.filled_by(count, i => Stroke { angle: [-90, 90][i % 2], strength: 1 })
}

test "a tip names those who arrive or stay parked on its stroke, and nobody who's already in" {
  expect tip_after([nudge], [nudge; 3])
    == "Three more strokes will do it. This one brings in Marge and Juno."
  expect tip_after([nudge; 3], [nudge]) == "One more stroke will do it. This one brings in Ola."
  expect tip_after([nudge; 3], taps(14) + [nudge])
    == "Fifteen more strokes will do it. Ola stays parked."
  expect tip_after([nudge; 2], taps(2) + [nudge; 2])
    == "Four more strokes will do it. Ola and Rory stay parked."
}

test "a ball that splashes isn't parked, though it goes back to where it lay" {
  there_and_back = [Stroke { angle: 90, strength: 8 }, Stroke { angle: -90, strength: 8 }]
  plan = there_and_back + (search.plan(replay(ladders, there_and_back), 13) else [])
  expect replay(ladders, plan[..1]).balls[3] == Round(ladders).balls[3]
  expect tip_after([], plan).ends_with("will do it. Marge, Dex, Ola and Rory stay parked.")
}

test "the mulligan is the news until the next stroke or tip" {
  offered = offer.check(ladders, [nudge; 4]) else panic("no offer")
  var session = Session(offered, card: [nudge, slip])
  session.take_mulligan()
  expect headline(session) == "Mulligan! Play stroke 2 again."
  if each(true, false) {
    session.putt(slip)
    session.settle()
    expect headline(session) == "Stroke 2. Four are still on the road."
  } else {
    session.ask_roadie()
    session.hear_roadie([])
    expect headline(session).starts_with("Three more strokes will do it.")
    expect headline(Session(offered, card: [nudge], tally: session.tally)).starts_with("Stroke 1.")
  }
}
