// The player's progress, as this browser keeps it.
import storage
import ./rules/progress { Progress }
import ./rules/salvage
import ./rules/session { Session }
import ./rules/standing { Standing }
import ./rules/stroke { Stroke }
import ./rules/tally { Tally }
import ./rules/tour { SetNumber }

pub var changes_by_other_tabs = 0

live slot = storage.slot(
  "progress",
  Progress {},
  from_text: salvage.from_text,
  on.outside_change: @changes_by_other_tabs += 1,
)

pub live bests = @slot.value.bests

// This is read once, so that another tab's play can't change the set in this one.
pub var opening_set = @slot.value.last_set

pub fn card(number: SetNumber) -> List<Stroke> { @slot.value.card(number) }

pub fn tally(number: SetNumber) -> Tally { @slot.value.tally(number) }

pub fn standing_of(number: SetNumber, session: Session) -> Standing {
  standing.of(@slot.value, number, session)
}

pub fn is_same_round(number: SetNumber, session: Session) -> Bool {
  standing.is_same_round(@slot.value, number, session)
}

// All of the above answer from the save as this tab last heard of it. This looks for a later one.
pub fn read_again() { @slot.read_again() }

// These three work on the latest save, heard of or not, and return false if its rules refuse them.
pub fn record(number: SetNumber, session: Session) -> Bool {
  @slot.change(it => it.record(number, session))
}

pub fn take_mulligan(number: SetNumber, session: Session) -> Bool {
  @slot.change(it => it.take_mulligan(number, session))
}

pub fn tear_up(number: SetNumber, session: Session) -> Bool {
  now = Clock.now()
  @slot.change(it => it.tear_up(number, session, now))
}
