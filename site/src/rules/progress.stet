// What's kept between visits. A round is saved as its strokes alone, and is played again from the
// tees when it's opened, so nothing in storage can put a ball where it didn't roll.
import json { Json }
import ./awards
import ./round { ball_count, outlasts_mulligan, played_alone, replay }
import ./score { Score, is_at_least_as_good }
import ./scoring
import ./session { Session }
import ./standing { is_behind, is_lost, missed_fresh_start_or_mulligan }
import ./stroke { Stroke }
import ./tally { Tally }
import ./tip
import ./tour { SetNumber }

pub data Progress {
  last_set: SetNumber = 1,
  cards: Map<Int, List<Stroke>> = Map(),
  bests: Map<Int, Score> = Map(),
  // The sets whose cards have lost strokes to damage. It's saved with them, since a save of another
  // set would otherwise leave such a card looking like a new round.
  cut_short: Set<Int> = Set(),
  tallies: Map<Int, Tally> = Map(),
}

pub Progress is Json

pub fn Progress.card(self, number: SetNumber) -> List<Stroke> { @cards.get(number) else [] }

pub fn Progress.tally(self, number: SetNumber) -> Tally { @tallies.get(number) else Tally {} }

// Each of the three saves below returns false, and changes nothing, if it's refused. These say what
// their claims have in common.

// The set has this card, with no mark of damage, and is the one that was played last.
spec fn has_saved(save: Progress, number: SetNumber, card: [Stroke]) -> Bool {
  save.last_set == number and save.cards.get(number) == card and not save.cut_short.has(number)
}

// No other set's card, tally, best or mark of damage is touched.
spec fn keeps_other_sets(before: Progress, after: Progress, number: SetNumber) -> Bool {
  every set: Int {
    if set != number {
      after.cards.get(set) == before.cards.get(set)
        and identical(after.tallies.get(set), before.tallies.get(set))
        and after.bests.get(set) == before.bests.get(set)
        and after.cut_short.has(set) == before.cut_short.has(set)
    }
  }
}

// `after` has every tip that the tab or the save knew of, and no other. It has the later of their
// fresh starts too, since forgetting one would let the round before it back in.
spec fn keeps_tips_and_fresh_start(in_tab: Tally, in_save: Tally, after: Tally) -> Bool {
  after.fresh_start_at == max(in_tab.fresh_start_at, in_save.fresh_start_at) and every moves: Size {
    after.shown_after.has(moves)
      == (in_tab.shown_after.has(moves) or in_save.shown_after.has(moves))
  }
}

// Saves the round after a putt or a tip.
pub fn Progress.record(edit self, number: SetNumber, session: Session) -> Bool {
  spec in_save = (old self).tally(number)
  claim result == not is_behind(old self, number, session)
  claim if result { has_saved(self, number, session.round.card) } else { identical(self, old self) }
  claim keeps_other_sets(old self, self, number)
  claim if result {
    keeps_tips_and_fresh_start(session.tally, in_save, @tally(number))
  }

  // A lost card never stops a putt from counting.
  claim if is_lost(old self, number, session) { result }

  // No saved stroke is ever lost, whichever tab played it. So a ball that's arrived stays arrived.
  claim every set, card in old @cards { @cards.get(set) is some(now) and now.starts_with(card) }

  // The round's mulligan is used just if this tab or the save says so.
  claim if result {
    (@tally(number).mulligan is none)
      == (session.tally.mulligan is none and in_save.mulligan is none)
  }

  // The roadie's route is saved for as long as the round keeps to it.
  claim if result and tip.leads_home(session.round, session.tally.route) {
    @tally(number).route == session.tally.route
  }

  // No best score is ever lost, or replaced by a worse one.
  claim every set, best in old @bests {
    @bests.get(set) is some(now) and is_at_least_as_good(now, best)
  }

  // A round that's given up can't be a best.
  claim if not session.round.is_finished() { @bests == old @bests }

  // A finished one becomes the best, unless there was one that's at least as good.
  claim if result and session.round.is_finished() {
    (taken, helped) = (session.round.card.size, @tally(number).tips())
    played = Score {
      strokes: taken,
      wait: scoring.total_wait(session.round),
      award: awards.earned(session.offer, taken, helped),
      tips: helped,
    }

    if (old @bests).get(number) is some(best) and is_at_least_as_good(best, played) {
      @bests.get(number) == best
    } else {
      @bests.get(number) == played
    }
  }

  // Nobody is handed a record that their tips rule out, whichever tab was given them.
  claim if @bests.get(number) is some(now) and (old @bests).get(number) != now {
    most = max(session.tally.tips(), in_save.tips())
    (most == 0 or now.award != :platinum) and (most <= 3 or now.award == :vinyl)
  }

  if standing.of(self, number, session) == :behind { return false }
  tally = session.tally.merged(@tally(number), session.round)
  @put_round(number, session.round.card, tally)
  if not session.round.is_finished() { return true }
  latest = score.of(session.offer, session.round, tally.tips())
  if @bests.get(number) is some(best) and not latest.beats(best) { return true }
  @bests[number] = latest
  true
}

// Saves the round as the session's mulligan will leave it.
pub fn Progress.take_mulligan(edit self, number: SetNumber, session: Session) -> Bool {
  spec in_save = (old self).tally(number)
  spec card = session.round.card
  claim result
    == (not is_behind(old self, number, session)
      and session.can_take_mulligan()
      and in_save.mulligan is none)
  claim if result {
    has_saved(self, number, card[..card.size - 1])
  } else {
    identical(self, old self)
  }

  claim keeps_other_sets(old self, self, number) and @bests == old @bests
  claim if result {
    keeps_tips_and_fresh_start(session.tally, in_save, @tally(number))
  }

  claim if result { @tally(number).mulligan == card.size }

  // Whoever had arrived on the saved card still has, on the same stroke.
  claim every i in 0..ball_count {
    before = played_alone(session.offer.greens[i], (old self).card(number))
    if before is :arrived(_) {
      played_alone(session.offer.greens[i], @card(number)) == before
    }
  }

  if not session.can_take_mulligan() or standing.of(self, number, session) == :behind {
    return false
  }

  // A tally can outlast its card, so even a lost card may have had its mulligan.
  if @tally(number).mulligan is not none { return false }
  round = session.round
  proof outlasts_mulligan(round, @card(number))
  var tally = session.tally.merged(@tally(number), round)
  tally.take_mulligan(round)
  @put_round(number, round.card[..round.card.size - 1], tally)
  true
}

// Saves a fresh start in place of the round that the player is giving up.
pub fn Progress.tear_up(edit self, number: SetNumber, session: Session, now: Moment) -> Bool {
  spec in_save = (old self).tally(number)
  spec is_as_seen = replay(session.offer.greens, (old @cards).get(number) else []) == session.round
    and not missed_fresh_start_or_mulligan(old self, number, session)
  claim result == (is_as_seen or is_lost(old self, number, session))
  claim if result { has_saved(self, number, []) } else { identical(self, old self) }
  claim keeps_other_sets(old self, self, number) and @bests == old @bests
  claim if result {
    @tally(number).tips() == 0
      and @tally(number).route.is_empty()
      and @tally(number).mulligan is none
  }

  // Nobody tears up any round but the one that's in front of them, or what's left of it.
  claim every set, card in old @cards {
    @cards.get(set) == card
      or (set == number and replay(session.offer.greens, card) == session.round)
      or (set == number and (old @cut_short).has(set) and session.round.card.starts_with(card))
  }

  // The round is gone for good. Any tab that still has it, or an earlier one, is now behind,
  // whatever is on its card. So is one whose round began before now, and has since been erased.
  claim if result {
    known = max(session.tally.fresh_start_at, in_save.fresh_start_at)
    every stale: Session {
      if stale.tally.fresh_start_at <= known or stale.tally.fresh_start_at < now.ms() {
        is_behind(self, number, stale)
      }
    }
  }

  // Any strokes after the reunion are on no session's card, and mustn't block a fresh start.
  is_in_front = replay(session.offer.greens, @card(number)) == session.round
    and not session.tally.has_missed(@tally(number))
  if not is_in_front and standing.of(self, number, session) != :lost { return false }
  @put_round(number, [], session.tally.merged(@tally(number), session.round).after_fresh_start(now))
  true
}

fn Progress.put_round(edit self, number: SetNumber, card: [Stroke], tally: Tally) {
  @last_set = number
  @cards[number] = card
  @tallies[number] = tally
  _ = @cut_short.swap_remove(number)
}
