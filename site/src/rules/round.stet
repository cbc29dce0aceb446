// A round is five balls on five greens, and the card of the strokes that have been played.
import ./green { Green, Spot }
import ./rolling { Path }
import ./stroke { Stroke }

pub const ball_count = 5

// The first stroke on the card is number 1.
pub type Ball = in_play(Spot) | arrived(on_stroke: Int)

pub type Round {
  pub readonly greens: [Green; ball_count],
  pub readonly balls: [Ball; ball_count],
  pub readonly card: List<Stroke>,
}
  // Every ball is just where it would be if it had played the whole card alone. So none has had a
  // stroke of its own, or missed one, and none has been moved by a stroke that wasn't counted.
  claim every i in 0..ball_count { @balls[i] == played_alone(@greens[i], @card) }
  // Nobody is said to have arrived on a stroke that hasn't been played.
  claim every i in 0..ball_count {
    if @balls[i] is :arrived(number) { 1 <= number <= @card.size }
  }
  // The card ends with the stroke that brought the last ball in.
  claim any i in 0..ball_count {
    @balls[i] is :in_play(_) or @balls[i] == :arrived(@card.size)
  }

// What becomes of a ball that starts on the tee and is given these strokes until it drops.
pub spec fn played_alone(green: Green, strokes: [Stroke]) -> Ball {
  last = strokes.last() else return :in_play(green.tee.center())
  before = played_alone(green, strokes[..strokes.size - 1])
  :in_play(spot) = before else return before
  match rolling.ending(green, spot, last) {
    :rests(next) => :in_play(next)
    :splashes => before
    :drops => :arrived(strokes.size)
  }
}

pub proof fn stays_arrived(green: Green, strokes: [Stroke], count: Int) {
  require 0 <= count <= strokes.size and played_alone(green, strokes[..count]) is :arrived(_)
  claim played_alone(green, strokes) == played_alone(green, strokes[..count])

  if count < strokes.size { stays_arrived(green, strokes[..strokes.size - 1], count) }
}

pub fn Round.new(greens: [Green; ball_count]) -> Round {
  claim result.greens == greens and result.card.is_empty()

  var balls = [Ball.arrived(0); ball_count]
  for i in 0..ball_count { balls[i] = :in_play(greens[i].tee.center()) }
  Round { greens, balls, card: [] }
}

pub fn Round.is_finished(self) -> Bool {
  claim result == every i in 0..ball_count { @balls[i] is :arrived(_) }

  @balls.all(ball => ball is :arrived(_))
}

// Gives the stroke to every ball that's still in play. It does nothing once they've all arrived.
pub fn Round.play(edit self, stroke: Stroke) {
  // The stroke counts once, and nobody is charged for one after the reunion.
  claim @card == if old @is_finished() { old @card } else { old @card + [stroke] }

  // An arrived ball stays arrived, on the same stroke.
  claim every i in 0..ball_count {
    if old @balls[i] is :arrived(_) { @balls[i] == old @balls[i] }
  }

  claim @greens == old @greens

  if @is_finished() { return }
  @card.push(stroke)
  for i in 0..ball_count {
    :in_play(spot) = @balls[i] else continue
    match rolling.ending(@greens[i], spot, stroke) {
      :rests(next) => @balls[i] = :in_play(next)
      :drops => @balls[i] = :arrived(@card.size)
      :splashes => {}
    }
  }
}

pub fn Round.after(self, stroke: Stroke) -> Round {
  claim result.greens == @greens
  claim result.card == if @is_finished() { @card } else { @card + [stroke] }

  var next = copy self
  next.play(stroke)
  next
}

// A stroke that has brought someone in has to stand, since an arrived ball stays arrived.
pub fn Round.can_take_back(self) -> Bool {
  not @card.is_empty() and not @balls.has(:arrived(@card.size))
}

pub fn Round.before_latest_stroke(self) -> Round {
  require @can_take_back()
  claim result.greens == @greens and result.card == @card[..@card.size - 1]
  claim every i in 0..ball_count {
    if @balls[i] is :arrived(_) { result.balls[i] == @balls[i] }
  }

  replay(@greens, @card[..@card.size - 1])
}

// Whoever had arrived at any point in the round still has, once its latest stroke is taken back.
pub proof fn outlasts_mulligan(round: Round, start: [Stroke]) {
  require round.can_take_back() and round.card.starts_with(start)
  claim every i in 0..ball_count {
    before = played_alone(round.greens[i], start)
    if before is :arrived(_) {
      played_alone(round.greens[i], round.card[..round.card.size - 1]) == before
    }
  }

  prove every i in 0..ball_count {
    before = played_alone(round.greens[i], start)
    if before is :arrived(_) { round.balls[i] == before }
  } by {
    if played_alone(round.greens[i], start) is :arrived(_) {
      stays_arrived(round.greens[i], round.card, start.size)
    }
  }
}

// The way that each ball would roll, or none for one that has arrived.
pub fn Round.paths(self, stroke: Stroke) -> List<Path?> {
  claim result.size == ball_count
  claim every i in 0..ball_count {
    match @balls[i] {
      :in_play(spot) => identical(result[i], some(rolling.path(@greens[i], spot, stroke)))
      :arrived(_) => result[i] is none
    }
  }

  List.filled_by(ball_count, i => match @balls[i] {
    :in_play(spot) => some(rolling.path(@greens[i], spot, stroke))
    :arrived(_) => none
  })
}

// The way that one ball has come, with a path for each stroke that it was given.
pub fn Round.journey(self, index: Int) -> List<Path> {
  var earlier = Round(@greens)
  var legs = List<Path>()
  for stroke in @card {
    if earlier.paths(stroke)[index] is some(leg) { legs.push(leg) }
    earlier.play(stroke)
  }

  legs
}

// Plays the strokes from the tees. Any that come after the reunion are left off the card.
pub fn replay(greens: [Green; ball_count], strokes: [Stroke]) -> Round {
  claim result.greens == greens
  claim result.card.size <= strokes.size and result.card == strokes[..result.card.size]
  claim result.is_finished() or result.card == strokes
  claim every i in 0..ball_count { result.balls[i] == played_alone(greens[i], strokes) }

  var round = Round(greens)
  for stroke in strokes { round.play(stroke) }
  round
}
