import ./samples { ladders, nudge }

test "greens aren't offered while the route leaves anyone out" {
  expect check(ladders, List.filled(each(0..4), nudge)) is none
}

test "an offer keeps just the strokes that it took, and par is two more" {
  offer = check(ladders, List.filled(each(4, 7), nudge)) else panic("the route was refused")
  expect offer.route == [nudge; 4]
  expect offer.par() == 6
}

test "par is more forgiving for a long route" {
  sideways = [nudge.adjusted(turn: -90, harder: -8), nudge.adjusted(turn: 90, harder: -8)]
  expect check(ladders, sideways[..] + sideways + [nudge; 4])?.par() == 12
}
