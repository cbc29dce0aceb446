// What a round's card doesn't show: the fresh start that began it, its tips, the roadie's route and
// its mulligan. A tally is saved, so its route is replayed before anything is promised.
import json { Json }
import ./round { Round }
import ./stroke { Stroke }
import ./tip { Tip }

pub data Tally {
  // For each tip, how many moves had been made. So a tip counts once, in however many tabs.
  shown_after: Set<Size> = Set(),
  // The card as it was at the latest tip, and then that tip's plan.
  route: List<Stroke> = [],
  // The route as it was before that tip, for a mulligan to go back to.
  earlier_route: List<Stroke> = [],
  // When the round's fresh start was made, in milliseconds, or 0 if none is known. It tells one
  // round from the next, which the cards can't. A mere count would begin again after an erasure.
  fresh_start_at: Size = 0,
  // The number of the stroke that was taken back, once the mulligan has been used.
  mulligan: Size? = none,
}

// Older saves have a count under this name, which is less than any time.
pub Tally is Json { fresh_start_at as "clearings" }

pub fn Tally.tips(self) -> Size { @shown_after.size }

// The strokes on the card, the one that was taken back, and the mulligan itself. Unlike the card's
// size this only grows, so a tip after the mulligan is never taken for one before it.
pub fn Tally.moves(self, round: Round) -> Size {
  round.card.size + if @mulligan is none { 0 } else { 2 }
}

// Whether the other has had a fresh start or a mulligan that this one hasn't. The cards can't show
// this, since either leaves one that the round has had before.
pub fn Tally.has_missed(self, other: Tally) -> Bool {
  other.fresh_start_at > @fresh_start_at or (other.mulligan is not none and @mulligan is none)
}

pub fn Tally.add_tip(edit self, advice: Tip) {
  if not @shown_after.has(@moves(advice.round)) { @earlier_route = @route }
  @shown_after.add(@moves(advice.round))
  @route = advice.round.card + advice.plan
}

// `round` still has the stroke that's being taken back. A plan that was made after that stroke goes
// with it, or the roadie's next advice would be to make the same slip again.
pub fn Tally.take_mulligan(edit self, round: Round) {
  if @shown_after.has(@moves(round)) { @route = @earlier_route }
  @mulligan = round.card.size
}

// The tips of both, the mulligan of either, and the later fresh start. This one's route stands for
// as long as it works, since it has been promised, and never gives way to one from before its
// mulligan.
pub fn Tally.merged(self, other: Tally, round: Round) -> Tally {
  claim every moves: Size {
    result.shown_after.has(moves) == (@shown_after.has(moves) or other.shown_after.has(moves))
  }

  spec is_other_stale = @mulligan is not none and other.mulligan is none
  claim result.route
    == if tip.leads_home(round, @route) or is_other_stale { @route } else { other.route }
  claim result.tips() >= max(@tips(), other.tips())
  claim result.fresh_start_at == max(@fresh_start_at, other.fresh_start_at)
  claim result.mulligan == if @mulligan is none { other.mulligan } else { @mulligan }

  var both = Tally { ..copy self, fresh_start_at: max(@fresh_start_at, other.fresh_start_at) }
  for moves in other.shown_after { both.shown_after.add(moves) }
  if @mulligan is none { both.mulligan = other.mulligan }
  if other.tips() > @tips() { both.earlier_route = other.earlier_route }
  is_other_current = @mulligan is none or other.mulligan is not none
  if is_other_current and tip.along(round, @route) is none { both.route = other.route }
  proof pigeonhole(other.shown_after.keys(), moves => moves, both.shown_after.keys())
  both
}

// What the next round begins with. It starts later than this one, even if the clock has gone back.
pub fn Tally.after_fresh_start(self, now: Moment) -> Tally {
  Tally { fresh_start_at: max(@fresh_start_at + 1, now.ms()), earlier_route: [], mulligan: none }
}

// Gives ", 2 tips" or the like, or nothing if there are none.
pub fn suffix(separator: Str, count: Int) -> Text {
  if count == 0 { "" } else { separator + count.with_noun("tip") }
}
