import random { Rng }
import ./builder
import ../rules/green { from_plan }
import ../rules/round { replay }
import ../rules/samples { ladders }
import ../rules/tip
import ../rules/tour { SetNumber }

test "where one stroke can sink all five, the search finds it" {
  strokes = route(ladders) else panic("no route was found")
  expect strokes.size == 1
  expect replay(ladders, strokes).is_finished()
}

test "the search finds a route when the cups lie in opposite directions" {
  var greens = ladders
  greens[0] = from_plan("..T.. ..... .#### ..... ..... ..... ..O..")
  strokes = route(greens) else panic("no route was found")
  expect replay(greens, strokes).is_finished()
}

test "the search gives up if one cup is walled off" {
  var greens = ladders
  greens[4] = from_plan("..O.. ..... ##### ..... ..... ..... ..T..")
  expect route(greens) is none
}

test "a plan starts from where the balls lie, and keeps to its limit" {
  var greens = ladders
  greens[0] = from_plan("..T.. ..... .#### ..... ..... ..... ..O..")
  card: List<Stroke> = [Stroke { angle: -100, strength: 30 }]
  strokes = plan(replay(greens, card), 15) else panic("no plan was found")
  finished = replay(greens, card + strokes)
  expect finished.is_finished() and finished.card.size == 1 + strokes.size
  expect plan(replay(greens, card), strokes.size) == strokes
  expect plan(replay(greens, card), strokes.size - 1) is none
}

test "after one to ten random strokes on a tour set, at most five lies in a hundred have no plan" {
  set_time_limit(240s)
  var rng = random.new(14)
  var misses = 0
  for number in 1..=9 {
    set = builder.build(number) else panic("nothing was built")
    for count in 1..=10 {
      lie = replay(set.greens, List.filled_by(count, _ => random_stroke(edit rng)))
      if tip.check(lie, plan(lie, tip.longest_plan) else []) is none { misses += 1 }
    }
  }

  expect misses * 100 <= 5 * 90
}

fn random_stroke(edit rng: Rng) -> Stroke {
  Stroke { angle: rng.between(-179, 180), strength: rng.between(1, 100) }
}

// Lies with one ball left. Each round follows the builder for a while, and then goes on at random.
fn last_ball_lies(number: SetNumber, count: Int) -> List<Round> {
  set = builder.build(number) else panic("nothing was built")
  var rng = random.new(number)
  var lies = List<Round>()
  while lies.size < count {
    var played = replay(set.greens, set.route[..rng.below(set.route.size)])
    enough = min(lies.size + 5, count)
    while lies.size < enough and not played.is_finished() {
      played.play(random_stroke(edit rng))
      if played.balls.count(ball => ball is :in_play(_)) == 1 { lies.push(played) }
    }
  }

  lies
}

test "with one ball left there's always a plan, in 1,200 lies on tour and daily sets" {
  set_time_limit(240s)
  number =
    each(1, 2, 3, 4, 5, 6, 7, 8, 9, 20270108, 20270121, 20270129, 20270214, 20270301, 20271225)
  lies = last_ball_lies(number, 80)
  expect lies.count(lie => tip.check(lie, plan(lie, tip.longest_plan) else []) is none) == 0
}
