// Builds the set of greens that has a given number. A number always gives the same set.
import random { Rng }
import ./landscaping
import ./search
import ./shapes
import ../rules/band { Member }
import ../rules/green { Green }
import ../rules/offer { Offer }
import ../rules/round { ball_count }
import ../rules/tour { SetNumber }

pub const most_drafts = 20

// A draft is thrown away unless a route is found for it, and that route works when it's replayed.
pub fn build(number: SetNumber, drafts: Int = most_drafts) -> Offer? {
  var rng = random.new(number)
  for _ in 0..drafts {
    greens = draft(number, edit rng)
    route = search.route(greens) else continue
    if offer.check(greens, route) is some(checked) { return checked }
  }

  none
}

pub fn draft(number: SetNumber, edit rng: Rng) -> [Green; ball_count] {
  outlines = rng.sample(shapes_for(number), ball_count)
  var greens = [outlines[0]; ball_count]
  for i, member in Member.all {
    greens[i] = landscaping.landscape(outlines[i], member, patches_for(number), edit rng)
  }

  greens
}

// The first sets start gently and get harder.
table shapes_for(number: SetNumber) -> List<Green> {
  1     => shapes.gentle
  2..=3 => shapes.gentle + shapes.winding
  4..=5 => shapes.winding
  9     => shapes.tangled
  else  => shapes.winding + shapes.tangled
}

table patches_for(number: SetNumber) -> Int {
  1..=2 => 1
  8..=9 => 3
  else  => 2
}
