// Looks for a way home for the only ball that's out. One ball has few enough places to go that all
// of them can be tried, so no guess at which is best can lead this search astray.
import ../rules/green { Green, Spot, cell_at }
import ../rules/rolling
import ../rules/round { Round }
import ../rules/stroke { Strength, Stroke }

const angle_step = 9

// It may take full strength to get out of sand, or up a slope.
const strengths: List<Strength> = [6, 14, 25, 38, 53, 70, 85, 100]

// Only the first spot that's reached in each patch of this size is played from.
const patch_size = 25

// Returns none unless just one ball is out, and this many strokes or fewer bring it in.
pub fn plan(round: Round, longest: Int) -> List<Stroke>? {
  var lies = List<(Green, Spot)>()
  for i, ball in round.balls {
    if ball is :in_play(spot) { lies.push((round.greens[i], spot)) }
  }

  [(green, spot)] = lies else return none
  way_home(green, spot, longest)
}

fn way_home(green: Green, start: Spot, longest: Int) -> List<Stroke>? {
  steps = green.steps_to_cup()
  var patches = Set<(Int, Int)>()
  var reached: List<(Spot, List<Stroke>)> = [(start, [])]
  for _ in 0..longest {
    // The order only makes it quicker.
    reached.sort_by(((spot, _)) => steps[cell_at(spot.vector()).index()] else steps.size)
    for (spot, way) in replace(edit reached, []) {
      for angle in angle_step - 180..=180 by angle_step {
        for strength in strengths {
          stroke = Stroke { angle, strength }
          ending = rolling.ending(green, spot, stroke)
          if ending is :drops { return way + [stroke] }
          :rests(next) = ending else continue
          patch = (next.x / patch_size, next.y / patch_size)
          if not patches.has(patch) { reached.push((next, way + [stroke])) }
          patches.add(patch)
        }
      }
    }
  }

  none
}
