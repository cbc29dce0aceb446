// The tips that a round has had. It's saved, so its route is replayed before anything is promised.
import json { Json }
import ./round { Round }
import ./stroke { Stroke }
import ./tip { Tip }

pub data Tally {
  // For each tip, how many strokes were on the card. So a tip counts once, in however many tabs.
  shown_after: Set<Size> = Set(),
  // The card as it was at the latest tip, and then that tip's plan.
  route: List<Stroke> = [],
  // How often a fresh start has cleared this set's tips. Another tab can't otherwise tell tips that
  // were cleared from tips that were lost, since the card may be empty before and after.
  clearings: Size = 0,
}

pub Tally is Json

pub fn Tally.count(self) -> Size { @shown_after.size }

pub fn Tally.add(edit self, advice: Tip) {
  @shown_after.add(advice.round.card.size)
  @route = advice.round.card + advice.plan
}

// The tips of both. This one's route stands for as long as it works, since it has been promised.
pub fn Tally.merged(self, other: Tally, round: Round) -> Tally {
  claim every strokes: Size {
    result.shown_after.has(strokes) == (@shown_after.has(strokes) or other.shown_after.has(strokes))
  }

  claim result.route == if tip.leads_home(round, @route) { @route } else { other.route }
  claim result.count() >= max(@count(), other.count())
  claim result.clearings == max(@clearings, other.clearings)

  var both = Tally { ..copy self, clearings: max(@clearings, other.clearings) }
  for strokes in other.shown_after { both.shown_after.add(strokes) }
  if tip.along(round, @route) is none { both.route = other.route }
  proof pigeonhole(@shown_after.keys(), strokes => strokes, both.shown_after.keys())
  proof pigeonhole(other.shown_after.keys(), strokes => strokes, both.shown_after.keys())
  both
}

// What the next round begins with.
pub fn Tally.cleared(self) -> Tally {
  Tally { clearings: if @count() == 0 { @clearings } else { @clearings + 1 } }
}

// Gives ", 2 tips" or the like, or nothing if there are none.
pub fn suffix(separator: Str, count: Int) -> Text {
  if count == 0 { "" } else { separator + count.with_noun("tip") }
}
