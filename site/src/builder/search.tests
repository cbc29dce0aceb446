import ../rules/green { from_plan }
import ../rules/round { replay }
import ../rules/samples { ladders }

test "where one stroke can sink all five, the search finds it" {
  strokes = route(ladders) else panic("no route was found")
  expect strokes.size == 1
  expect replay(ladders, strokes).is_finished()
}

test "it finds a route when the cups lie in opposite directions" {
  var greens = ladders
  greens[0] = from_plan("..T.. ..... .#### ..... ..... ..... ..O..")
  strokes = route(greens) else panic("no route was found")
  expect replay(greens, strokes).is_finished()
}

test "it gives up if one cup is walled off" {
  var greens = ladders
  greens[4] = from_plan("..O.. ..... ##### ..... ..... ..... ..T..")
  expect route(greens) is none
}

test "a plan starts from where the balls lie, and keeps to its limit" {
  var greens = ladders
  greens[0] = from_plan("..T.. ..... .#### ..... ..... ..... ..O..")
  card: List<Stroke> = [Stroke { angle: -100, strength: 30 }]
  strokes = plan(replay(greens, card), 15) else panic("no plan was found")
  finished = replay(greens, card + strokes)
  expect finished.is_finished() and finished.card.size == 1 + strokes.size
  expect plan(replay(greens, card), strokes.size) == strokes
  expect plan(replay(greens, card), strokes.size - 1) is none
}
