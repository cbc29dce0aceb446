// A player's time on one set of greens. A stroke goes on the card as soon as it's struck, but the
// page keeps showing the round as it was until the balls have stopped.
import ./offer { Offer }
import ./rolling { Path }
import ./round { Round, ball_count, played_alone, replay, stays_arrived }
import ./stroke { Stroke }
import ./tally { Tally }
import ./tip { Tip, longest_plan }

// A stroke whose balls are still rolling. A ball that had already arrived has no path.
pub data Shot { before: Round, paths: List<Path?> }

pub fn Shot.ticks(self) -> Int { @paths.map(path => path?.points.size else 0).max() else 0 }

// What has come of asking the roadie, since the latest stroke or mulligan.
pub type Roadie = idle | pacing | stumped | advising(Tip)

pub type Session {
  pub readonly offer: Offer,
  pub readonly round: Round,
  // The builder's own round, while the player is watching it.
  pub readonly demonstration: Round? = none,
  pub readonly shot: Shot? = none,
  pub readonly roadie: Roadie = :idle,
  pub readonly tips: Tally = Tally {},
}
  // Nobody plays on any greens but those that were offered.
  claim @round.greens == @offer.greens
  // The builder plays its own route, in order, on those same greens.
  claim if @demonstration is some(theirs) {
    theirs.greens == @offer.greens
      and theirs.card.size <= @offer.route.size
      and theirs.card == @offer.route[..theirs.card.size]
  }
  claim if @shot is some(shot) { is_latest_stroke(shot, @demonstration else @round) }
  // A search goes on only while the player could putt, and a tip is for the balls as they lie.
  claim if @roadie is :pacing { @shot is none and @demonstration is none }
  claim if @roadie is :advising(advice) { advice.round == @round }
  // A tip's plan is kept for the strokes to come, and is the builder's if that one still works.
  claim if @roadie is :advising(advice) {
    @tips.route == @round.card + advice.plan
      and (not tip.leads_home(@round, @offer.route) or @tips.route == @offer.route)
  }
  // A tip that's shown has been counted, and nothing takes one back.
  claim if @roadie is :advising(_) { @tips.shown_after.has(@tips.moves(@round)) }
  claim every method {
    every strokes in old @tips.shown_after { @tips.shown_after.has(strokes) }
  }
  claim every method except [hear_roadie, share_tips, take_mulligan] { identical(@tips, old @tips) }
  // A mulligan that has been used stays used, and no stroke comes off the card without using it.
  claim every method {
    if (old @tips).mulligan is not none { @tips.mulligan == (old @tips).mulligan }
  }
  claim every method {
    @round.card.starts_with(old @round.card)
      or ((old @tips).mulligan is none and @tips.mulligan is not none)
  }
  claim every method { @offer == old @offer }
  // Only a putt or a mulligan changes the player's round, and neither brings an arrived ball back.
  claim every method except [putt, take_mulligan] { @round == old @round }
  claim every method {
    every i in 0..ball_count {
      if old @round.balls[i] is :arrived(_) { @round.balls[i] == old @round.balls[i] }
    }
  }

// Whether the shot shows the last stroke on this round's card, given to each ball that was in play.
spec fn is_latest_stroke(shot: Shot, counted: Round) -> Bool {
  stroke = counted.card.last() else return false
  shot.before.greens == counted.greens
    and counted.card == shot.before.card + [stroke]
    and identical(shot.paths, shot.before.paths(stroke))
}

// To carry on with an earlier round, pass its card and its tips.
pub fn Session.new(offer: Offer, card: [Stroke] = [], tips: Tally = Tally {}) -> Session {
  claim result.offer == offer and result.shot is none and result.demonstration is none
  claim identical(result.tips, tips) and result.roadie is :idle

  // The whole card is kept, apart from any strokes after the reunion.
  claim result.round.card.size <= card.size and result.round.card == card[..result.round.card.size]
  claim result.round.is_finished() or result.round.card == card
  claim every i in 0..ball_count { result.round.balls[i] == played_alone(offer.greens[i], card) }

  Session { offer, round: replay(offer.greens, card), tips }
}

// A reload or a second tab has only the card, and gets back the very round that it came from.
pub proof fn card_restores_round(earlier: Session) {
  claim Session(earlier.offer, card: earlier.round.card).round == earlier.round
}

// Whether there's been no putt, mulligan or fresh start since `earlier`. The card alone can't say,
// since the last two can bring the same one round again.
pub fn Session.stands_as(self, earlier: Session) -> Bool {
  @round == earlier.round
    and @tips.mulligan == earlier.tips.mulligan
    and @tips.started_at == earlier.tips.started_at
}

pub fn Session.shown(self) -> Round {
  spec counted = @demonstration else @round
  claim result.greens == @offer.greens
  claim result.card == counted.card[..counted.card.size - if @shot is none { 0 } else { 1 }]

  @shot?.before else @demonstration else @round
}

pub fn Session.can_putt(self) -> Bool {
  spec is_anyone_out = any i in 0..ball_count { @round.balls[i] is :in_play(_) }
  claim result == (is_anyone_out and @shot is none and @demonstration is none)

  @shot is none and @demonstration is none and not @round.is_finished()
}

pub fn Session.putt(edit self, stroke: Stroke) {
  claim if old @can_putt() { @round.card == old @round.card + [stroke] }
  claim if old @can_putt() {
    @shot is not none and @demonstration is none and @roadie is :idle
  }

  // A press does nothing while the balls are rolling or the builder is playing, or after the
  // reunion.
  claim if old @shot is not none or old @demonstration is not none or old @round.is_finished() {
    identical(self, old self)
  }

  if not @can_putt() { return }
  @shot = strike(edit @round, stroke)
  @roadie = :idle
}

pub fn Session.can_take_mulligan(self) -> Bool {
  spec brought_nobody_in = every i in 0..ball_count {
    @round.balls[i] != :arrived(@round.card.size)
  }

  claim result
    == (@round.card.size > 0
      and brought_nobody_in
      and @tips.mulligan is none
      and @shot is none
      and @demonstration is none)

  @can_putt() and @tips.mulligan is none and @round.can_take_back()
}

pub fn Session.take_mulligan(edit self) {
  spec strokes = old @round.card.size
  claim if old @can_take_mulligan() {
    @round.card == (old @round.card)[..strokes - 1]
      and @tips.mulligan == strokes
      and @roadie is :idle
      and @can_putt()
  } else {
    identical(self, old self)
  }

  claim identical(@tips.shown_after, (old @tips).shown_after)

  if not @can_take_mulligan() { return }
  @tips.take_mulligan(@round)
  @round = @round.before_latest_stroke()
  @roadie = :idle
}

// A mulligan undoes the putt before it exactly.
pub proof fn mulligan_restores_round(earlier: Round, stroke: Stroke) {
  require not earlier.is_finished()
  claim if earlier.after(stroke) returns later
      and later.can_take_back()
      and later.before_latest_stroke() returns restored {
    restored == earlier
  }
}

pub fn Session.ask_roadie(edit self) {
  claim if old @can_putt() { @roadie is :pacing } else { identical(self, old self) }

  if @can_putt() { @roadie = :pacing }
}

// The tip that the roadie can give without a search.
pub fn Session.known_tip(self) -> Tip? {
  tip.along(@round, @offer.route) else tip.along(@round, @tips.route)
}

// Ends the search with the plan that it found, which is empty if there's none.
pub fn Session.hear_roadie(edit self, found: [Stroke]) {
  // A search that has been called off comes to nothing.
  claim if old @roadie is not :pacing { identical(self, old self) }

  // A plan that's already known comes before the search's.
  claim if old @roadie is :pacing {
    match (old self).known_tip() else tip.check(@round, found) {
      some(advice) => @roadie == :advising(advice)
      none => @roadie is :stumped and identical(@tips, old @tips)
    }
  }

  // Nobody is charged for more than the one tip at this move.
  claim every moves in @tips.shown_after {
    moves == @tips.moves(@round) or (old @tips).shown_after.has(moves)
  }

  if @roadie is not :pacing { return }
  advice = @known_tip() else tip.check(@round, found) else {
    @roadie = :stumped
    return
  }

  @tips.add(advice)
  @roadie = :advising(advice)
}

// Once a tip has been played, the next is the rest of its plan, with no search. So following them
// finishes in the number that was first promised. `later` may be in any tab that has the route.
pub proof fn promise_is_kept(earlier: Session, advice: Tip, later: Session) {
  require earlier.roadie == :advising(advice) and earlier.offer.route.size <= longest_plan
  require later.offer == earlier.offer and later.tips.route == earlier.tips.route
  require earlier.round.after(advice.plan[0]) returns _
  require later.round == earlier.round.after(advice.plan[0])
  claim later.round.is_finished() == (advice.plan.size == 1)
  claim if advice.plan.size > 1 and later.known_tip() returns known {
    known?.plan == advice.plan[1..]
  }
}

pub proof fn tip_is_repeated(session: Session, advice: Tip) {
  require session.roadie == :advising(advice)
  claim if session.known_tip() returns known { known == advice }
}

// Takes in the tips and the mulligan that another tab has had on this round.
pub fn Session.share_tips(edit self, others: Tally) {
  claim every strokes in others.shown_after { @tips.shown_after.has(strokes) }
  claim (@tips.mulligan is none) == ((old @tips).mulligan is none and others.mulligan is none)

  if @tips.mulligan is none and others.mulligan is not none { @roadie = :idle }
  @tips = @tips.merged(others, @round)
}

// The stroke that the roadie has advised, unless it's the builder's round that's being shown.
pub fn Session.roadies_stroke(self) -> Stroke? {
  if @demonstration is none and @roadie is :advising(advice) { advice.stroke() } else { none }
}

// Ends the shot, once the page has shown all of it.
pub fn Session.settle(edit self) {
  claim @shot is none and @demonstration == old @demonstration

  @shot = none
}

pub fn Session.start_watching(edit self) {
  claim @demonstration is some(theirs) and theirs.card.is_empty()

  @demonstration = Round(@offer.greens)
  @shot = none
  if @roadie is :pacing { @roadie = :idle }
}

pub fn Session.stop_watching(edit self) {
  claim @demonstration is none and @shot is none

  @demonstration = none
  @shot = none
}

// The stroke that the builder is lining up or has just struck, if it's being watched.
pub fn Session.builders_stroke(self) -> Stroke? {
  claim match (@demonstration, @shot) {
    (none, _) => result is none
    (some(theirs), none) => result == @offer.route.get(theirs.card.size)
    (some(theirs), some(_)) => result == theirs.card.last()
  }

  if @demonstration is none { none } else { @offer.route.get(@shown().card.size) }
}

pub fn Session.let_builder_putt(edit self) {
  // Once the balls have stopped, the builder plays one more stroke, until all five have arrived.
  claim if old @shot is none and old @demonstration is some(earlier) and not earlier.is_finished() {
    @shot is not none and @demonstration?.card.size == earlier.card.size + 1
  } else {
    identical(self, old self)
  }

  stroke = @builders_stroke() else return
  if @shot is none and edit @demonstration is some(theirs) {
    // The route has a stroke left, so someone must still be out.
    prove every i in 0..ball_count {
      if theirs.balls[i] is :arrived(_) {
        played_alone(@offer.greens[i], @offer.route) == theirs.balls[i]
      }
    } by {
      if theirs.balls[i] is :arrived(_) {
        stays_arrived(@offer.greens[i], @offer.route, theirs.card.size)
      }
    }

    @shot = strike(edit theirs, stroke)
  }
}

fn strike(edit round: Round, stroke: Stroke) -> Shot {
  shot = Shot { before: round, paths: round.paths(stroke) }
  round.play(stroke)
  shot
}
