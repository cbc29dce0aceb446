// A player's time on one set of greens. A stroke goes on the card as soon as it's struck, but the
// page keeps showing the round as it was until the balls have stopped.
import ./offer { Offer }
import ./rolling { Path }
import ./round { Round, ball_count, played_alone, replay, stays_arrived }
import ./stroke { Stroke }
import ./tally { Tally }
import ./tip { Tip, longest_plan }

// A stroke whose balls are still rolling. A ball that had already arrived has no path.
pub data Shot { before: Round, paths: List<Path?> }

pub fn Shot.ticks(self) -> Int { @paths.map(path => path?.points.size else 0).max() else 0 }

// What has come of asking the roadie, since the latest stroke or mulligan.
pub type Roadie = idle | pacing | stumped | advising(Tip)

pub type Session {
  pub readonly offer: Offer,
  pub readonly round: Round,
  // The builder's own round, while the player is watching it.
  pub readonly demonstration: Round? = none,
  pub readonly shot: Shot? = none,
  pub readonly roadie: Roadie = :idle,
  pub readonly tally: Tally = Tally {},
}
  // Nobody plays on any greens but those that were offered.
  claim @round.greens == @offer.greens
  // The builder plays its own route, in order, on those same greens.
  claim if @demonstration is some(theirs) {
    theirs.greens == @offer.greens
      and theirs.card.size <= @offer.route.size
      and theirs.card == @offer.route[..theirs.card.size]
  }
  claim if @shot is some(shot) { is_latest_stroke(shot, @demonstration else @round) }
  // A search goes on only while the player could putt, and a tip is for the balls as they lie.
  claim if @roadie is :pacing { @shot is none and @demonstration is none }
  claim if @roadie is :advising(advice) { advice.round == @round }
  // A tip's plan is kept for the strokes to come, and is the builder's if that one still works.
  claim if @roadie is :advising(advice) {
    @tally.route == @round.card + advice.plan
      and (not tip.leads_home(@round, @offer.route) or @tally.route == @offer.route)
  }
  // A tip that's shown has been counted, and nothing takes one back.
  claim if @roadie is :advising(_) { @tally.shown_after.has(@tally.moves(@round)) }
  claim every method {
    every moves in old @tally.shown_after { @tally.shown_after.has(moves) }
  }
  claim every method except [hear_roadie, merge_tally, take_mulligan] {
    identical(@tally, old @tally)
  }
  // A mulligan that has been used stays used, and no stroke comes off the card without using it.
  claim every method {
    if (old @tally).mulligan is not none { @tally.mulligan == (old @tally).mulligan }
  }
  claim every method {
    @round.card.starts_with(old @round.card)
      or ((old @tally).mulligan is none and @tally.mulligan is not none)
  }
  claim every method { @offer == old @offer }
  // Only a putt or a mulligan changes the player's round, and neither brings an arrived ball back.
  claim every method except [putt, take_mulligan] { @round == old @round }
  claim every method {
    every i in 0..ball_count {
      if old @round.balls[i] is :arrived(_) { @round.balls[i] == old @round.balls[i] }
    }
  }

// Whether the shot shows the last stroke on this round's card, given to each ball that was in play.
spec fn is_latest_stroke(shot: Shot, counted: Round) -> Bool {
  stroke = counted.card.last() else return false
  shot.before.greens == counted.greens
    and counted.card == shot.before.card + [stroke]
    and identical(shot.paths, shot.before.paths(stroke))
}

// To carry on with an earlier round, pass its card and its tally.
pub fn Session.new(offer: Offer, card: [Stroke] = [], tally: Tally = Tally {}) -> Session {
  claim result.offer == offer and result.shot is none and result.demonstration is none
  claim identical(result.tally, tally) and result.roadie is :idle

  // The whole card is kept, apart from any strokes after the reunion.
  claim result.round.card.size <= card.size and result.round.card == card[..result.round.card.size]
  claim result.round.is_finished() or result.round.card == card
  claim every i in 0..ball_count { result.round.balls[i] == played_alone(offer.greens[i], card) }

  Session { offer, round: replay(offer.greens, card), tally }
}

// A reload or a second tab has only the card, and gets back the very round that it came from.
pub proof fn card_restores_round(earlier: Session) {
  claim Session(earlier.offer, card: earlier.round.card).round == earlier.round
}

// Whether there's been no putt, mulligan or fresh start since `earlier`. The card alone can't say,
// since the last two can bring the same one round again.
pub fn Session.is_unchanged_since(self, earlier: Session) -> Bool {
  @round == earlier.round
    and @tally.mulligan == earlier.tally.mulligan
    and @tally.fresh_start_at == earlier.tally.fresh_start_at
}

pub fn Session.shown(self) -> Round {
  spec counted = @demonstration else @round
  claim result.greens == @offer.greens
  claim result.card == counted.card[..counted.card.size - if @shot is none { 0 } else { 1 }]

  @shot?.before else @demonstration else @round
}

pub fn Session.can_putt(self) -> Bool {
  spec is_anyone_out = any i in 0..ball_count { @round.balls[i] is :in_play(_) }
  claim result == (is_anyone_out and @shot is none and @demonstration is none)

  @shot is none and @demonstration is none and not @round.is_finished()
}

pub fn Session.putt(edit self, stroke: Stroke) {
  claim if old @can_putt() { @round.card == old @round.card + [stroke] }
  claim if old @can_putt() {
    @shot is not none and @demonstration is none and @roadie is :idle
  }

  // A press does nothing while the balls are rolling or the builder is playing, or after the
  // reunion.
  claim if old @shot is not none or old @demonstration is not none or old @round.is_finished() {
    identical(self, old self)
  }

  if not @can_putt() { return }
  @shot = strike(edit @round, stroke)
  @roadie = :idle
}

pub fn Session.can_take_mulligan(self) -> Bool {
  spec brought_nobody_in = every i in 0..ball_count {
    @round.balls[i] != :arrived(@round.card.size)
  }

  claim result
    == (@round.card.size > 0
      and brought_nobody_in
      and @tally.mulligan is none
      and @shot is none
      and @demonstration is none)

  @can_putt() and @tally.mulligan is none and @round.can_take_back()
}

pub fn Session.take_mulligan(edit self) {
  spec strokes = old @round.card.size
  claim if old @can_take_mulligan() {
    @round.card == (old @round.card)[..strokes - 1]
      and @tally.mulligan == strokes
      and @roadie is :idle
      and @can_putt()
  } else {
    identical(self, old self)
  }

  claim identical(@tally.shown_after, (old @tally).shown_after)

  if not @can_take_mulligan() { return }
  @tally.take_mulligan(@round)
  @round = @round.before_latest_stroke()
  @roadie = :idle
}

// A mulligan undoes the putt before it exactly.
pub proof fn mulligan_restores_round(earlier: Round, stroke: Stroke) {
  require not earlier.is_finished()
  claim if earlier.after(stroke) returns later
      and later.can_take_back()
      and later.before_latest_stroke() returns restored {
    restored == earlier
  }
}

pub fn Session.ask_roadie(edit self) {
  claim if old @can_putt() { @roadie is :pacing } else { identical(self, old self) }

  if @can_putt() { @roadie = :pacing }
}

// The tip that the roadie can give without a search.
pub fn Session.known_tip(self) -> Tip? {
  tip.along(@round, @offer.route) else tip.along(@round, @tally.route)
}

// Ends the search with the plan that it found, which is empty if there's none.
pub fn Session.hear_roadie(edit self, found: [Stroke]) {
  // A search that has been called off comes to nothing.
  claim if old @roadie is not :pacing { identical(self, old self) }

  // A plan that's already known comes before the search's.
  claim if old @roadie is :pacing {
    match (old self).known_tip() else tip.check(@round, found) {
      some(advice) => @roadie == :advising(advice)
      none => @roadie is :stumped and identical(@tally, old @tally)
    }
  }

  // Nobody is charged for more than the one tip at this move.
  claim every moves in @tally.shown_after {
    moves == @tally.moves(@round) or (old @tally).shown_after.has(moves)
  }

  if @roadie is not :pacing { return }
  advice = @known_tip() else tip.check(@round, found) else {
    @roadie = :stumped
    return
  }

  @tally.add_tip(advice)
  @roadie = :advising(advice)
}

// Once a tip has been played, the next is the rest of its plan, with no search. So following them
// finishes in the number that was first promised. `later` may be in any tab that has the route.
pub proof fn promise_is_kept(earlier: Session, advice: Tip, later: Session) {
  require earlier.roadie == :advising(advice) and earlier.offer.route.size <= longest_plan
  require later.offer == earlier.offer and later.tally.route == earlier.tally.route
  require earlier.round.after(advice.plan[0]) returns _
  require later.round == earlier.round.after(advice.plan[0])
  claim later.round.is_finished() == (advice.plan.size == 1)
  claim if advice.plan.size > 1 and later.known_tip() returns known {
    known?.plan == advice.plan[1..]
  }
}

pub proof fn tip_is_repeated(session: Session, advice: Tip) {
  require session.roadie == :advising(advice)
  claim if session.known_tip() returns known { known == advice }
}

// Takes in the tally that the save or another tab has of this round.
pub fn Session.merge_tally(edit self, other: Tally) {
  claim every moves in other.shown_after { @tally.shown_after.has(moves) }
  claim (@tally.mulligan is none) == ((old @tally).mulligan is none and other.mulligan is none)

  if @tally.mulligan is none and other.mulligan is not none { @roadie = :idle }
  @tally = @tally.merged(other, @round)
}

// The stroke that the roadie has advised, unless it's the builder's round that's being shown.
pub fn Session.roadies_stroke(self) -> Stroke? {
  if @demonstration is none and @roadie is :advising(advice) { advice.stroke() } else { none }
}

// Ends the shot, once the page has shown all of it.
pub fn Session.settle(edit self) {
  claim @shot is none and @demonstration == old @demonstration

  @shot = none
}

pub fn Session.start_watching(edit self) {
  claim @demonstration is some(theirs) and theirs.card.is_empty()

  @demonstration = Round(@offer.greens)
  @shot = none
  if @roadie is :pacing { @roadie = :idle }
}

pub fn Session.stop_watching(edit self) {
  claim @demonstration is none and @shot is none

  @demonstration = none
  @shot = none
}

// The stroke that the builder is lining up or has just struck, if it's being watched.
pub fn Session.builders_stroke(self) -> Stroke? {
  claim match (@demonstration, @shot) {
    (none, _) => result is none
    (some(theirs), none) => result == @offer.route.get(theirs.card.size)
    (some(theirs), some(_)) => result == theirs.card.last()
  }

  if @demonstration is none { none } else { @offer.route.get(@shown().card.size) }
}

pub fn Session.let_builder_putt(edit self) {
  // Once the balls have stopped, the builder plays one more stroke, until all five have arrived.
  claim if old @shot is none and old @demonstration is some(earlier) and not earlier.is_finished() {
    @shot is not none and @demonstration?.card.size == earlier.card.size + 1
  } else {
    identical(self, old self)
  }

  stroke = @builders_stroke() else return
  if @shot is none and edit @demonstration is some(theirs) {
    // The route has a stroke left, so someone must still be out.
    prove every i in 0..ball_count {
      if theirs.balls[i] is :arrived(_) {
        played_alone(@offer.greens[i], @offer.route) == theirs.balls[i]
      }
    } by {
      if theirs.balls[i] is :arrived(_) {
        stays_arrived(@offer.greens[i], @offer.route, theirs.card.size)
      }
    }

    @shot = strike(edit theirs, stroke)
  }
}

fn strike(edit round: Round, stroke: Stroke) -> Shot {
  shot = Shot { before: round, paths: round.paths(stroke) }
  round.play(stroke)
  shot
}
