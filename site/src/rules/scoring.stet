// What the scorecard says about a round.
import fields
import ./band { Member }
import ./round { Round, ball_count }

// `waited` counts the strokes that have been played since this member arrived.
pub data Line { member: Member, arrived_on: Int?, waited: Int }
pub Line is fields.Fields

pub fn line(round: Round, member: Member) -> Line {
  claim result.member == member
  claim match round.balls[Int(member)] {
    :arrived(number) => result.arrived_on == number and number + result.waited == round.card.size
    :in_play(_) => result.arrived_on is none and result.waited == 0
  }

  // Nobody waits for less than no time, or from before the first stroke.
  claim 0 <= result.waited < max(round.card.size, 1)

  match round.balls[Int(member)] {
    :arrived(number) => Line { member, arrived_on: number, waited: round.card.size - number }
    :in_play(_) => Line { member, arrived_on: none, waited: 0 }
  }
}

pub fn lines(round: Round) -> List<Line> {
  claim result.size == ball_count
  claim every member: Member { result[Int(member)] == line(round, member) }

  Member.all.map(member => line(round, member))
}

pub fn total_wait(round: Round) -> Int {
  claim result
    == round.balls.sum(ball => if ball is :arrived(number) { round.card.size - number } else { 0 })

  lines(round).sum(entry => entry.waited)
}

pub fn arrivals(round: Round) -> List<Member> {
  claim every member: Member {
    result.has(member) == (round.balls[Int(member)] is :arrived(_))
  }

  Member.all.filter(member => round.balls[Int(member)] is :arrived(_))
}
