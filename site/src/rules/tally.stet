// The tips that a round has had, and its mulligan. It's saved, so its route is replayed before
// anything is promised.
import json { Json }
import ./round { Round }
import ./stroke { Stroke }
import ./tip { Tip }

pub data Tally {
  // For each tip, how many moves had been made. So a tip counts once, in however many tabs.
  shown_after: Set<Size> = Set(),
  // The card as it was at the latest tip, and then that tip's plan.
  route: List<Stroke> = [],
  // The route as it was before that tip, for a mulligan to go back to.
  earlier_route: List<Stroke> = [],
  // When the round's fresh start was made, in milliseconds, or 0 if none is known. It tells one
  // round from the next, which the cards can't. A mere count would begin again after an erasure.
  started_at: Size = 0,
  // The number of the stroke that was taken back, once the mulligan has been used.
  mulligan: Size? = none,
}

// Older saves have a count under this name, which is less than any time.
pub Tally is Json { started_at as "clearings" }

pub fn Tally.count(self) -> Size { @shown_after.size }

// The strokes on the card, the one that was taken back, and the mulligan itself. Unlike the card's
// size this only grows, so a tip after the mulligan is never taken for one before it.
pub fn Tally.moves(self, round: Round) -> Size {
  round.card.size + if @mulligan is none { 0 } else { 2 }
}

pub fn Tally.add(edit self, advice: Tip) {
  if not @shown_after.has(@moves(advice.round)) { @earlier_route = @route }
  @shown_after.add(@moves(advice.round))
  @route = advice.round.card + advice.plan
}

// `round` still has the stroke that's being taken back. A plan that was made after that stroke goes
// with it, or the roadie's next advice would be to make the same slip again.
pub fn Tally.take_mulligan(edit self, round: Round) {
  if @shown_after.has(@moves(round)) { @route = @earlier_route }
  @mulligan = round.card.size
}

// The tips of both, and the mulligan of either. This one's route stands for as long as it works,
// since it has been promised, and never gives way to one from before its mulligan.
pub fn Tally.merged(self, other: Tally, round: Round) -> Tally {
  claim every strokes: Size {
    result.shown_after.has(strokes) == (@shown_after.has(strokes) or other.shown_after.has(strokes))
  }

  spec is_other_stale = @mulligan is not none and other.mulligan is none
  claim result.route
    == if tip.leads_home(round, @route) or is_other_stale { @route } else { other.route }
  claim result.count() >= max(@count(), other.count())
  claim result.started_at == max(@started_at, other.started_at)
  claim result.mulligan == if @mulligan is none { other.mulligan } else { @mulligan }

  var both = Tally { ..copy self, started_at: max(@started_at, other.started_at) }
  for strokes in other.shown_after { both.shown_after.add(strokes) }
  if @mulligan is none { both.mulligan = other.mulligan }
  if other.count() > @count() { both.earlier_route = other.earlier_route }
  is_other_current = @mulligan is none or other.mulligan is not none
  if is_other_current and tip.along(round, @route) is none { both.route = other.route }
  proof pigeonhole(other.shown_after.keys(), strokes => strokes, both.shown_after.keys())
  both
}

// What the next round begins with. It starts later than this one, even if the clock has gone back.
pub fn Tally.cleared(self, now: Moment) -> Tally {
  Tally { started_at: max(@started_at + 1, now.ms()), earlier_route: [], mulligan: none }
}

// Gives ", 2 tips" or the like, or nothing if there are none.
pub fn suffix(separator: Str, count: Int) -> Text {
  if count == 0 { "" } else { separator + count.with_noun("tip") }
}
