// Looks for strokes that bring all five balls home. It only proposes them, and offer.check or
// tip.check decides.
import ./last_ball
import ../rules/green { Green, Spot, cell_at, cell_size }
import ../rules/round { Round, ball_count }
import ../rules/stroke { Strength, Stroke }

const longest_route = 9

// How many of the most promising rounds are carried on after each stroke.
const beam_width = 2

const angle_step = 9

// The hardest strokes are left out, so that par doesn't rest on flukes that nobody could foresee.
const strengths: List<Strength> = [6, 14, 25, 38, 53, 70]

// Besides its distance in cells, a ball counts this much for being out at all, and for being in
// sand.
const cost_of_being_out = 3.0
const cost_of_sand = 1.0

// Returns none if it finds no route that's short enough to be fun.
pub fn route(greens: [Green; ball_count]) -> List<Stroke>? {
  follow_leaders(Round(greens), longest_route)
}

// At most this many more strokes that finish the round, from where its balls lie.
pub fn plan(round: Round, longest: Int) -> List<Stroke>? {
  follow_leaders(round, longest) else last_ball.plan(round, longest)
}

// It's quick, but may circle round a lie that looks near the cup and leads nowhere.
fn follow_leaders(round: Round, longest: Int) -> List<Stroke>? {
  var leaders: List<Round> = [round]
  for _ in 0..longest {
    leaders = ranked_sequels(leaders)
    leaders.truncate(beam_width)
    if leaders[0].is_finished() { return leaders[0].card[round.card.size..] }
  }

  none
}

// Plays one more stroke in these rounds, in many ways, and puts the most promising results first.
// The rounds are all on the same greens.
fn ranked_sequels(rounds: [Round]) -> List<Round> {
  steps = rounds[0].greens.map(green => green.steps_to_cup())
  var sequels = List<(F64, Round)>()
  for round in rounds {
    for angle in angle_step - 180..=180 by angle_step {
      for strength in strengths {
        var sequel = round
        sequel.play(Stroke { angle, strength })
        sequels.push((work_left(sequel, steps), sequel))
      }
    }
  }

  sequels.sort_by(((work, _)) => work)
  sequels.map(((_, sequel)) => sequel)
}

// A round lasts as long as its slowest ball, so the power makes a straggler count for more.
fn work_left(round: Round, steps: [List<Int?>]) -> F64 {
  var total = 0.0
  for i, ball in round.balls {
    if ball is :in_play(spot) { total += cost(round.greens[i], steps[i], spot).pow(1.5) }
  }

  total
}

fn cost(green: Green, steps: [Int?], spot: Spot) -> F64 {
  cell = cell_at(spot.vector())
  walk = steps[cell.index()] else steps.size
  straight = (spot.vector() - green.cup.center().vector()).length() / F64(cell_size)
  lie = if green.tile(cell) is :sand { cost_of_sand } else { 0.0 }
  cost_of_being_out + lie + 0.8 * F64(walk) + 0.2 * straight
}
