import ./samples { ladders, nudge, slip }

fn on_ladders() -> Session {
  Session(offer.check(ladders, [nudge; 4]) else panic("no offer"))
}

test "an arrival isn't shown until the balls have stopped" {
  var session = on_ladders()
  session.putt(nudge)
  expect session.shown() == Round(ladders)
  session.settle()
  expect session.shown().balls[1] == :arrived(1)
}

test "a ball that has arrived is given no path" {
  var session = on_ladders()
  session.putt(nudge)
  session.settle()
  session.putt(nudge)
  shot = session.shot else panic("nothing is rolling")
  expect shot.paths.map(path => path is none) == [false, true, false, false, false]
}

fn after(card: [Stroke]) -> Session { Session(on_ladders().offer, card: card) }

test "a mulligan takes back one stroke, and leaves earlier arrivals as they were" {
  var session = after([nudge, slip, slip])
  for _ in 0..2 {
    session.take_mulligan()
    expect session.round == after([nudge, slip]).round and session.round.balls[1] == :arrived(1)
    expect not session.can_take_mulligan()
  }
}

test "there's no mulligan on the tees, for a stroke that brought someone in, or after the reunion" {
  card: List<Stroke> = each([], [nudge], [slip, nudge], [nudge; 4])
  var session = after(card)
  session.take_mulligan()
  expect session.round.card == card and session.tally.mulligan is none
}

test "a tip after the mulligan is a new one, however many strokes are on the card" {
  var session = on_ladders()
  var counts = List<Int>()
  for move in ["ask", "putt", "ask", "mulligan", "ask", "ask", "putt", "ask", "putt", "ask"] {
    match move {
      "ask" => session.ask_roadie()
      "putt" => session.putt(slip)
      else => session.take_mulligan()
    }

    session.settle()
    session.hear_roadie([nudge; 4])
    counts.push(session.tally.tips())
  }

  expect counts == [1, 1, 2, 2, 3, 3, 3, 4, 4, 5]
}
