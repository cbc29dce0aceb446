import ./samples { ladders, nudge }

fn on_ladders() -> Session {
  Session(offer.check(ladders, [nudge; 4]) else panic("no offer"))
}

test "an arrival isn't shown until the balls have stopped" {
  var session = on_ladders()
  session.putt(nudge)
  expect session.shown() == Round(ladders)
  session.settle()
  expect session.shown().balls[1] == :arrived(1)
}

test "a ball that has arrived is given no path" {
  var session = on_ladders()
  session.putt(nudge)
  session.settle()
  session.putt(nudge)
  shot = session.shot else panic("nothing is rolling")
  expect shot.paths.map(path => path is none) == [false, true, false, false, false]
}
