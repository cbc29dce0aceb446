import ./samples { ladders, nudge }

test "a tie with the builder or with par earns the better record" {
  set = offer.check(ladders, [nudge; 4]) else panic("no offer")
  expect [3, 4, 5, 6, 7].map(strokes => earned(set, strokes))
    == [:platinum, :platinum, :gold, :gold, :vinyl]
}

expect against_par(4, 6) == "2 under par"
expect against_par(6, 6) == "right on par"
expect against_par(7, 6) == "1 over par"
