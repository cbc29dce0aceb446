// A set of greens that may be put in front of a player. `check` is the only way to make one.
import ./green { Green }
import ./round { ball_count, played_alone, replay }
import ./stroke { Stroke }

pub type Offer { pub readonly greens: [Green; ball_count], pub readonly route: List<Stroke> }
  // The route brings every ball from its tee to the clubhouse.
  claim every i in 0..ball_count { played_alone(@greens[i], @route) is :arrived(_) }
  // It has no strokes to spare at its end.
  claim any i in 0..ball_count { played_alone(@greens[i], @route) == :arrived(@route.size) }

// Replays the strokes from the tees, and offers the greens only if all five balls arrive.
pub fn check(greens: [Green; ball_count], strokes: [Stroke]) -> Offer? {
  claim (result is not none) == replay(greens, strokes).is_finished()
  claim if result is some(offer) { offer.greens == greens }

  round = replay(greens, strokes)
  if not round.is_finished() { return none }
  Offer { greens: round.greens, route: round.card }
}

// The builder tries hundreds of strokes for each one that it plays, so par allows a person half as
// many again, and at least two more.
pub fn Offer.par(self) -> Int {
  // Nobody is asked for a score that can't be made.
  claim result >= @route.size
  claim result == max(3 * @route.size / 2, @route.size + 2)

  @route.size + max(@route.size / 2, 2)
}
