// A player's time on one set of greens. A stroke goes on the card as soon as it's struck, but the
// page keeps showing the round as it was until the balls have stopped.
import ./offer { Offer }
import ./rolling { Path }
import ./round { Round, replay }
import ./stroke { Stroke }

// A stroke whose balls are still rolling. A ball that had already arrived has no path.
pub data Shot { before: Round, paths: List<Path?> }

pub fn Shot.ticks(self) -> Int { @paths.map(path => path?.points.size else 0).max() else 0 }

pub type Session {
  pub readonly offer: Offer,
  pub readonly round: Round,
  pub readonly shot: Shot? = none,
}
  // Nobody plays on any greens but those that were offered.
  claim @round.greens == @offer.greens

// To carry on with an earlier round, pass its card.
pub fn Session.new(offer: Offer, card: [Stroke] = []) -> Session {
  Session { offer, round: replay(offer.greens, card) }
}

pub fn Session.shown(self) -> Round { @shot?.before else @round }

pub fn Session.can_putt(self) -> Bool { @shot is none and not @round.is_finished() }

pub fn Session.putt(edit self, stroke: Stroke) {
  claim if old @can_putt() { @round.card == old @round.card + [stroke] }

  // A second press, while the balls are rolling, costs the player nothing.
  claim if old @shot is not none { @round == old @round }

  if @can_putt() { @shot = strike(edit @round, stroke) }
}

// Ends the shot, once the page has shown all of it.
pub fn Session.settle(edit self) {
  claim @round == old @round

  @shot = none
}

fn strike(edit round: Round, stroke: Stroke) -> Shot {
  shot = Shot { before: round, paths: round.paths(stroke) }
  round.play(stroke)
  shot
}
