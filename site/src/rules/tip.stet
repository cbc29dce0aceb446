// The roadie's advice for a round as it stands. `check` is the only way to make one.
import ./band { Member }
import ./green { cell_size }
import ./round { Ball, Round, ball_count, played_alone }
import ./stroke { Stroke }

pub const longest_plan = 15

pub type Tip { pub readonly round: Round, pub readonly plan: List<Stroke> }
  claim 1 <= @plan.size <= longest_plan
  claim finishes(@round, @plan)

// Whether these further strokes bring in every ball, with none to spare.
pub spec fn finishes(round: Round, plan: [Stroke]) -> Bool {
  route = round.card + plan
  (every i in 0..ball_count { played_alone(round.greens[i], route) is :arrived(_) })
    and (any i in 0..ball_count { played_alone(round.greens[i], route) == :arrived(route.size) })
}

// Replays the plan from where the balls lie, and gives a tip only if everyone arrives.
pub fn check(round: Round, plan: [Stroke]) -> Tip? {
  claim (result is not none) == (1 <= plan.size <= longest_plan and finishes(round, plan))
  claim if result is some(tip) { tip.round == round and tip.plan == plan }

  if not (1 <= plan.size <= longest_plan) { return none }
  var ahead = round
  for stroke in plan {
    if ahead.is_finished() { return none }
    ahead.play(stroke)
  }

  if ahead.is_finished() { Tip { round, plan } } else { none }
}

// The rest of a route from the tees, if the round's card is a start of it.
pub fn along(round: Round, route: [Stroke]) -> Tip? {
  if route.starts_with(round.card) { check(round, route[round.card.size..]) } else { none }
}

pub fn Tip.stroke(self) -> Stroke { @plan[0] }

// Those whom the tip's stroke brings in.
pub fn Tip.arriving(self) -> List<Member> {
  paths = @round.paths(@stroke())
  Member.all.filter(member => paths[Int(member)]?.ending == :drops)
}

// Those whom it leaves within one square's length of where they lie, without a splash.
pub fn Tip.parked(self) -> List<Member> {
  paths = @round.paths(@stroke())
  Member.all.filter(member => {
    path = paths[Int(member)] else return false
    :rests(spot) = path.ending else return false
    (spot.vector() - path.points[0]).length() <= F64(cell_size)
  })
}
