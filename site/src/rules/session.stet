// A player's time on one set of greens. A stroke goes on the card as soon as it's struck, but the
// page keeps showing the round as it was until the balls have stopped.
import ./offer { Offer }
import ./rolling { Path }
import ./round { Round, ball_count, played_alone, replay }
import ./stroke { Stroke }

// A stroke whose balls are still rolling. A ball that had already arrived has no path.
pub data Shot { before: Round, paths: List<Path?> }

pub fn Shot.ticks(self) -> Int { @paths.map(path => path?.points.size else 0).max() else 0 }

pub type Session {
  pub readonly offer: Offer,
  pub readonly round: Round,
  // The builder's own round, while the player is watching it.
  pub readonly demonstration: Round? = none,
  pub readonly shot: Shot? = none,
}
  // Nobody plays on any greens but those that were offered.
  claim @round.greens == @offer.greens
  claim every method { @offer == old @offer }
  // Only a putt changes the player's round, and not even that brings an arrived ball back.
  claim every method except [putt] { @round == old @round }
  claim every method {
    every i in 0..ball_count {
      if old @round.balls[i] is :arrived(_) { @round.balls[i] == old @round.balls[i] }
    }
  }

// To carry on with an earlier round, pass its card.
pub fn Session.new(offer: Offer, card: [Stroke] = []) -> Session {
  claim result.offer == offer and result.shot is none and result.demonstration is none

  // The whole card is kept, apart from any strokes after the reunion.
  claim result.round.card.size <= card.size and result.round.card == card[..result.round.card.size]
  claim result.round.is_finished() or result.round.card == card
  claim every i in 0..ball_count { result.round.balls[i] == played_alone(offer.greens[i], card) }

  Session { offer, round: replay(offer.greens, card) }
}

// A reload or a second tab has only the card, and gets back the very round that it came from.
pub proof fn card_restores_round(earlier: Session) {
  claim Session(earlier.offer, card: earlier.round.card).round == earlier.round
}

pub fn Session.shown(self) -> Round { @shot?.before else @demonstration else @round }

pub fn Session.can_putt(self) -> Bool {
  spec is_anyone_out = any i in 0..ball_count { @round.balls[i] is :in_play(_) }
  claim result == (is_anyone_out and @shot is none and @demonstration is none)

  @shot is none and @demonstration is none and not @round.is_finished()
}

pub fn Session.putt(edit self, stroke: Stroke) {
  claim if old @can_putt() { @round.card == old @round.card + [stroke] }

  // A press does nothing while the balls are rolling or the builder is playing, or after the
  // reunion.
  claim if old @shot is not none or old @demonstration is not none or old @round.is_finished() {
    identical(self, old self)
  }

  if @can_putt() { @shot = strike(edit @round, stroke) }
}

// Ends the shot, once the page has shown all of it.
pub fn Session.settle(edit self) {
  claim @round == old @round

  @shot = none
}

pub fn Session.start_watching(edit self) {
  claim @round == old @round

  @demonstration = Round(@offer.greens)
  @shot = none
}

pub fn Session.stop_watching(edit self) {
  claim @round == old @round

  @demonstration = none
  @shot = none
}

// The stroke that the builder is lining up or has just struck, if it's being watched.
pub fn Session.builders_stroke(self) -> Stroke? {
  if @demonstration is none { none } else { @offer.route.get(@shown().card.size) }
}

pub fn Session.let_builder_putt(edit self) {
  claim @round == old @round

  stroke = @builders_stroke() else return
  if @shot is none and edit @demonstration is some(theirs) { @shot = strike(edit theirs, stroke) }
}

fn strike(edit round: Round, stroke: Stroke) -> Shot {
  shot = Shot { before: round, paths: round.paths(stroke) }
  round.play(stroke)
  shot
}
