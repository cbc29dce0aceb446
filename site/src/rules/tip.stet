// The roadie's advice for a round as it stands. `check` is the only way to make one.
import ./band { Member }
import ./green { cell_size }
import ./round { Round }
import ./stroke { Stroke }

pub const longest_plan = 15

pub type Tip { pub readonly round: Round, pub readonly plan: List<Stroke> }
  claim 1 <= @plan.size <= longest_plan
  claim finishes(@round, @plan)

// Whether these further strokes bring in every ball, with none to spare.
pub spec fn finishes(round: Round, plan: [Stroke]) -> Bool {
  first = plan.first() else return round.is_finished()
  not round.is_finished() and finishes(round.after(first), plan[1..])
}

// Replays the plan from where the balls lie, and gives a tip only if everyone arrives.
pub fn check(round: Round, plan: [Stroke]) -> Tip? {
  claim (result is not none) == (1 <= plan.size <= longest_plan and finishes(round, plan))
  claim if result is some(tip) { tip.round == round and tip.plan == plan }

  if not (1 <= plan.size <= longest_plan) { return none }
  var ahead = round
  for i, stroke in plan {
    invariant finishes(round, plan) == finishes(ahead, plan[i..])

    if ahead.is_finished() { return none }
    ahead = ahead.after(stroke)
  }

  if ahead.is_finished() { Tip { round, plan } } else { none }
}

// Whether the round's card is a start of this route from the tees, and the rest will do as a plan.
pub spec fn leads_home(round: Round, route: [Stroke]) -> Bool {
  route.starts_with(round.card)
    and 1 <= route.size - round.card.size <= longest_plan
    and finishes(round, route[round.card.size..])
}

// The tip whose plan is the rest of the route.
pub fn along(round: Round, route: [Stroke]) -> Tip? {
  claim (result is not none) == leads_home(round, route)
  claim if result is some(tip) { tip.round == round and tip.plan == route[round.card.size..] }

  if route.starts_with(round.card) { check(round, route[round.card.size..]) } else { none }
}

pub fn Tip.stroke(self) -> Stroke { @plan[0] }

// Those whom the tip's stroke brings in.
pub fn Tip.arriving(self) -> List<Member> {
  paths = @round.paths(@stroke())
  Member.all.filter(member => paths[Int(member)]?.ending == :drops)
}

// Those whom it leaves within one square's length of where they lie, without a splash.
pub fn Tip.parked(self) -> List<Member> {
  paths = @round.paths(@stroke())
  Member.all.filter(member => {
    path = paths[Int(member)] else return false
    :rests(spot) = path.ending else return false
    (spot.vector() - path.points[0]).length() <= F64(cell_size)
  })
}
