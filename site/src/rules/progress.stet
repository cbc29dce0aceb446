// What's kept between visits. A round is saved as its strokes alone, and is played again from the
// tees when it's opened, so nothing in storage can put a ball where it didn't roll.
import json { Json }
import ./awards
import ./round { ball_count, outlasts_mulligan, played_alone, replay }
import ./score { Score, is_at_least_as_good }
import ./scoring
import ./session { Session }
import ./standing { is_behind, is_lost, missed_fresh_start_or_mulligan }
import ./stroke { Stroke }
import ./tally { Tally }
import ./tip
import ./tour { SetNumber }

pub data Progress {
  last_set: SetNumber = 1,
  cards: Map<Int, List<Stroke>> = Map(),
  bests: Map<Int, Score> = Map(),
  // The sets whose cards have lost strokes to damage. It's saved with them, since a save of another
  // set would otherwise leave such a card looking like a new round.
  cut_short: Set<Int> = Set(),
  tallies: Map<Int, Tally> = Map(),
}

pub Progress is Json

pub fn Progress.card(self, number: SetNumber) -> List<Stroke> { @cards.get(number) else [] }

pub fn Progress.tally(self, number: SetNumber) -> Tally { @tallies.get(number) else Tally {} }

// Returns false, and changes nothing, if the session is behind.
pub fn Progress.record(edit self, number: SetNumber, session: Session) -> Bool {
  claim result == not is_behind(old self, number, session)
  claim if not result { identical(self, old self) }

  // A lost card never stops a putt from counting.
  claim if is_lost(old self, number, session) { result }

  // No saved stroke is ever lost, whichever tab played it. So a ball that's arrived stays arrived.
  claim every set, card in old @cards { @cards.get(set) is some(now) and now.starts_with(card) }

  // No best score is ever lost, or replaced by a worse one.
  claim every set, best in old @bests {
    @bests.get(set) is some(now) and is_at_least_as_good(now, best)
  }

  // A round that's given up can't be a best.
  claim if not session.round.is_finished() { @bests == old @bests }

  // A finished one becomes the best, unless there was one that's at least as good.
  claim if result and session.round.is_finished() {
    (taken, helped) = (session.round.card.size, @tally(number).tips())
    played = Score {
      strokes: taken,
      wait: scoring.total_wait(session.round),
      award: awards.earned(session.offer, taken, helped),
      tips: helped,
    }

    if (old @bests).get(number) is some(best) and is_at_least_as_good(best, played) {
      @bests.get(number) == best
    } else {
      @bests.get(number) == played
    }
  }

  // The round has every tip that this tab or the save knew of, and no other.
  claim if result {
    every moves: Size {
      @tally(number).shown_after.has(moves)
        == (session.tally.shown_after.has(moves) or (old self).tally(number).shown_after.has(moves))
    }
  }

  // Its mulligan is used just if this tab or the save says so.
  claim if result {
    (@tally(number).mulligan is none)
      == (session.tally.mulligan is none and (old self).tally(number).mulligan is none)
  }

  // It doesn't forget a fresh start, which would let the round before that one back in.
  claim if result {
    @tally(number).fresh_start_at
      == max(session.tally.fresh_start_at, (old self).tally(number).fresh_start_at)
  }

  // The roadie's route is saved for as long as the round keeps to it.
  claim if result and tip.leads_home(session.round, session.tally.route) {
    @tally(number).route == session.tally.route
  }

  // Nobody is handed a record that their tips rule out, whichever tab was given them.
  claim if @bests.get(number) is some(now) and (old @bests).get(number) != now {
    most = max(session.tally.tips(), (old self).tally(number).tips())
    (most == 0 or now.award != :platinum) and (most <= 3 or now.award == :vinyl)
  }

  // This set's card is kept whole, and no other set's card, tally or best is touched.
  claim if result {
    @last_set == number and @cards.get(number) == session.round.card and not @cut_short.has(number)
  }

  claim every set: Int {
    if set != number {
      @cards.get(set) == (old @cards).get(set)
        and identical(@tallies.get(set), (old @tallies).get(set))
        and @bests.get(set) == (old @bests).get(set)
        and @cut_short.has(set) == (old @cut_short).has(set)
    }
  }

  if standing.of(self, number, session) == :behind { return false }
  tally = session.tally.merged(@tally(number), session.round)
  @put_round(number, session.round.card, tally)
  if not session.round.is_finished() { return true }
  strokes = session.round.card.size
  score = Score {
    strokes,
    wait: scoring.total_wait(session.round),
    award: awards.earned(session.offer, strokes, tally.tips()),
    tips: tally.tips(),
  }

  if @bests.get(number) is some(best) and not score.beats(best) { return true }
  @bests[number] = score
  true
}

// Saves the round as the session's mulligan will leave it. Returns false, and changes nothing, if
// there's none to be had, or the session is behind.
pub fn Progress.take_mulligan(edit self, number: SetNumber, session: Session) -> Bool {
  spec card = session.round.card
  claim result
    == (session.can_take_mulligan()
      and (old self).tally(number).mulligan is none
      and not is_behind(old self, number, session))
  claim if not result { identical(self, old self) }
  claim if result {
    @last_set == number
      and @cards.get(number) == card[..card.size - 1]
      and @tally(number).mulligan == card.size
      and not @cut_short.has(number)
  }

  // Whoever had arrived on the saved card still has, on the same stroke.
  claim every i in 0..ball_count {
    before = played_alone(session.offer.greens[i], (old self).card(number))
    if before is :arrived(_) {
      played_alone(session.offer.greens[i], @card(number)) == before
    }
  }

  // It doesn't forget a fresh start, which would let the round before that one back in.
  claim if result {
    @tally(number).fresh_start_at
      == max(session.tally.fresh_start_at, (old self).tally(number).fresh_start_at)
  }

  // No tip is taken back, whether this tab or the save knew of it, and none is added.
  claim if result {
    every moves: Size {
      @tally(number).shown_after.has(moves)
        == (session.tally.shown_after.has(moves) or (old self).tally(number).shown_after.has(moves))
    }
  }

  claim @bests == old @bests
  claim every set: Int {
    if set != number {
      @cards.get(set) == (old @cards).get(set)
        and identical(@tallies.get(set), (old @tallies).get(set))
        and @cut_short.has(set) == (old @cut_short).has(set)
    }
  }

  if not session.can_take_mulligan() or standing.of(self, number, session) == :behind {
    return false
  }

  // A tally can outlast its card, so even a lost card may have had its mulligan.
  if @tally(number).mulligan is not none { return false }
  round = session.round
  proof outlasts_mulligan(round, @card(number))
  var tally = session.tally.merged(@tally(number), round)
  tally.take_mulligan(round)
  @put_round(number, round.card[..round.card.size - 1], tally)
  true
}

// Empties the card and the tally of the session that the player is giving up. Returns false, and
// changes nothing, if the saved round is a different one.
pub fn Progress.tear_up(edit self, number: SetNumber, session: Session, now: Moment) -> Bool {
  spec saved = replay(session.offer.greens, (old @cards).get(number) else [])
  spec is_as_seen =
    saved == session.round and not missed_fresh_start_or_mulligan(old self, number, session)
  claim result == (is_as_seen or is_lost(old self, number, session))
  claim if result {
    @last_set == number and @cards.get(number)?.size == 0 and not @cut_short.has(number)
  } else {
    identical(self, old self)
  }

  // Nobody tears up any round but the one that's in front of them, or what's left of it.
  claim every set, card in old @cards {
    @cards.get(set) == card
      or (set == number and replay(session.offer.greens, card) == session.round)
      or (set == number and (old @cut_short).has(set) and session.round.card.starts_with(card))
  }

  // The round is gone for good. Any tab that still has it, or an earlier one, is now behind,
  // whatever is on its card. So is one whose round began before now, and has since been erased.
  claim if result {
    known = max(session.tally.fresh_start_at, (old self).tally(number).fresh_start_at)
    every stale: Session {
      if stale.tally.fresh_start_at <= known or stale.tally.fresh_start_at < now.ms() {
        is_behind(self, number, stale)
      }
    }
  }

  claim every set: Int {
    set == number or @cut_short.has(set) == (old @cut_short).has(set)
  }

  claim if result {
    @tally(number).tips() == 0
      and @tally(number).route.is_empty()
      and @tally(number).mulligan is none
  }

  claim every set: Int {
    set == number or identical(@tallies.get(set), (old @tallies).get(set))
  }

  claim @bests == old @bests

  // Any strokes after the reunion are on no session's card, and mustn't block a fresh start.
  is_in_front = replay(session.offer.greens, @card(number)) == session.round
    and not session.tally.has_missed(@tally(number))
  if not is_in_front and standing.of(self, number, session) != :lost { return false }
  @put_round(number, [], session.tally.merged(@tally(number), session.round).after_fresh_start(now))
  true
}

fn Progress.put_round(edit self, number: SetNumber, card: [Stroke], tally: Tally) {
  @last_set = number
  @cards[number] = card
  @tallies[number] = tally
  _ = @cut_short.swap_remove(number)
}
