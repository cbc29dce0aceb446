import ../rules/green { from_plan }
import ../rules/round { replay }
import ../rules/samples { ladders }

test "where one stroke can sink all five, the search finds it" {
  strokes = route(ladders) else panic("no route was found")
  expect strokes.size == 1
  expect replay(ladders, strokes).is_finished()
}

test "it finds a route when the cups lie in opposite directions" {
  var greens = ladders
  greens[0] = from_plan("..T.. ..... .#### ..... ..... ..... ..O..")
  strokes = route(greens) else panic("no route was found")
  expect replay(greens, strokes).is_finished()
}

test "it gives up if one cup is walled off" {
  var greens = ladders
  greens[4] = from_plan("..O.. ..... ##### ..... ..... ..... ..T..")
  expect route(greens) is none
}
