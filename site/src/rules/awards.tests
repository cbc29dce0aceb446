import ./samples { ladders, nudge }

test "a tie with the builder or with par earns the better record" {
  set = offer.check(ladders, [nudge; 4]) else panic("no offer")
  expect [3, 4, 5, 6, 7].map(strokes => earned(set, strokes, 0))
    == [:platinum, :platinum, :gold, :gold, :vinyl]
}

test "one tip costs platinum and four cost gold, and a record that wasn't in reach isn't missed" {
  set = offer.check(ladders, [nudge; 4]) else panic("no offer")
  expect [0, 1, 3, 4].map(tips => earned(set, 4, tips)) == [:platinum, :gold, :gold, :vinyl]
  expect [0, 1, 4].map(tips => forgone(set, 4, tips)) == [none, some(:platinum), some(:platinum)]
  expect [0, 3, 4].map(tips => forgone(set, 6, tips)) == [none, none, some(:gold)]
  expect forgone(set, 7, 4) is none
}

expect against_par(4, 6) == "2 under par"
expect against_par(6, 6) == "right on par"
expect against_par(7, 6) == "1 over par"
