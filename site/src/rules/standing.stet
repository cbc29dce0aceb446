// How a tab's open round stands against what's saved for its set.
import ./progress { Progress }
import ./session { Session }
import ./tour { SetNumber }

pub type Standing =
  // The saved card has gone missing, or been cut by damage to a start of the tab's. The tab keeps
  // its round. A sound card is never lost, however short it is, since some tab has played it.
  | lost
  // The tab has missed another tab's strokes, mulligan or fresh start, and has to catch up.
  | behind
  // The save is sound, and the tab has missed none of those.
  | up_to_date

pub fn of(save: Progress, number: SetNumber, session: Session) -> Standing {
  claim (result == :lost) == is_lost(save, number, session)
  claim (result == :behind) == is_behind(save, number, session)

  card = save.cards.get(number) else return :lost
  if not session.round.card.starts_with(card) { return :behind }
  if save.cut_short.has(number) { return :lost }
  if session.tally.has_missed(save.tally(number)) { :behind } else { :up_to_date }
}

// Whether the saved round is the session's, though another tab may have played on. After a
// mulligan, the cards need only agree up to the stroke that it took back.
pub fn is_same_round(save: Progress, number: SetNumber, session: Session) -> Bool {
  (card, tally) = (session.round.card, save.tally(number))
  kept = match tally.mulligan {
    some(taken_back) => (taken_back - 1).clamp(0, card.size)
    none => card.size
  }

  save.card(number).starts_with(card[..kept])
    and tally.fresh_start_at <= session.tally.fresh_start_at
}

// The rest is the claims' own account of "lost" and "behind". Keep it apart from the code above, so
// that one slip can't change both.

pub spec fn is_lost(save: Progress, number: SetNumber, session: Session) -> Bool {
  left = save.cards.get(number) else return true
  save.cut_short.has(number) and every i in 0..left.size { session.round.card.get(i) == left[i] }
}

pub spec fn is_behind(save: Progress, number: SetNumber, session: Session) -> Bool {
  not session.round.card.starts_with(save.cards.get(number) else [])
    or (missed_fresh_start_or_mulligan(save, number, session)
      and not is_lost(save, number, session))
}

pub spec fn missed_fresh_start_or_mulligan(
  save: Progress,
  number: SetNumber,
  session: Session,
) -> Bool {
  save.tally(number).fresh_start_at > session.tally.fresh_start_at
    or (save.tally(number).mulligan is not none and session.tally.mulligan is none)
}
