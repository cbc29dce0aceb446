// The moves that change a round: a putt, the mulligan and a fresh start. Each is checked against
// the save, and refused if the round has moved on there.
import widgets/toasts
import ./aiming
import ./current
import ./rules/session { Session }
import ./saved
import ./sets

pub live can_putt = current.playing?.can_putt() else false
pub live can_take_mulligan = current.playing?.can_take_mulligan() else false

pub fn putt() {
  if not @can_putt { return }
  current.putt(aiming.aim)
  playing = current.playing else return
  if not saved.record(sets.number, playing) { return explain_refusal() }

  // The save may have tips that this tab has missed, and it's those that decide the record.
  merge_saved_tally()
}

// It's saved first, so that one that's refused takes nothing back.
pub fn take_mulligan() {
  if not @can_take_mulligan { return }
  refresh_tally()
  if is_behind() { return explain_refusal() }
  playing = current.playing else return
  if not saved.take_mulligan(sets.number, playing) { return explain_refusal() }
  aiming.aim_at(playing.round.card[playing.round.card.size - 1])
  current.take_mulligan()
  aiming.focus_on_putt()
}

// `given_up` is the round as it stood when the player was asked.
pub fn start_over(given_up: Session) {
  refresh_tally()
  playing = current.playing else return
  if playing.is_unchanged_since(given_up) and saved.tear_up(sets.number, playing) {
    sets.leave_round()

    // Tearing up has marked the save with this fresh start. The new round needs the same mark, or
    // it would be behind its own save.
    current.start_over(saved.tally(sets.number).fresh_start_at)
  } else {
    explain_refusal()
  }
}

pub fn play_again() {
  refresh_tally()
  playing = current.playing else return
  if is_finished() { start_over(playing) }
}

fn is_finished() -> Bool {
  claim result == (current.playing is some(playing) and playing.round.is_finished())

  current.playing?.round.is_finished() else false
}

// Looks for a save that this tab hasn't heard of, and takes in its tally unless the tab is behind.
// A tally can outlast its card, and is then the only sign of another tab's mulligan or fresh start.
pub fn refresh_tally() {
  if current.playing is none { return }
  saved.read_again()
  if not is_behind() { merge_saved_tally() }
}

pub fn is_behind() -> Bool {
  current.playing is some(playing) and saved.standing_of(sets.number, playing) == :behind
}

pub fn merge_saved_tally() { current.merge_tally(saved.tally(sets.number)) }

// A save that's refused has read the newer card, so `other_tabs.follow` is about to show that.
pub fn explain_refusal() {
  toasts.show("That didn't count, because this round has moved on in another tab.", kind: :warning)
}
