// The player's progress, as this browser keeps it.
import storage
import ./rules/progress { Progress }
import ./rules/session { Session }
import ./rules/stroke { Stroke }
import ./rules/tally { Tally }
import ./rules/tour { SetNumber }

pub var changes_by_other_tabs = 0

live slot = storage.slot(
  "progress",
  Progress {},
  from_text: progress.from_text,
  on.outside_change: @changes_by_other_tabs += 1,
)

pub live bests = @slot.value.bests

// This is read once, so that another tab's play can't change the set in this one.
pub var opening_set = @slot.value.last_set

pub fn card(number: SetNumber) -> List<Stroke> { @slot.value.card(number) }

pub fn tally(number: SetNumber) -> Tally { @slot.value.tally(number) }

pub fn has_lost(number: SetNumber, session: Session) -> Bool {
  @slot.value.has_lost(number, session)
}

pub fn carries_on(number: SetNumber, session: Session) -> Bool {
  @slot.value.carries_on(number, session)
}

// This looks at the storage again, for a save that this tab hasn't heard of.
pub fn is_ahead_of(number: SetNumber, session: Session) -> Bool {
  @slot.read_again()
  @slot.value.is_ahead_of(number, session)
}

// These three return false if they would undo a save that this tab hasn't heard of.
pub fn record(number: SetNumber, session: Session) -> Bool {
  @slot.change(it => it.record(number, session))
}

pub fn take_mulligan(number: SetNumber, session: Session) -> Bool {
  @slot.change(it => it.take_mulligan(number, session))
}

pub fn tear_up(number: SetNumber, session: Session) -> Bool {
  now = Clock.now()
  @slot.change(it => it.tear_up(number, session, now))
}
