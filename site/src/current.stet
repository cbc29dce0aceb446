// The session that's on the page. Only a var's own file can change it, so these few functions are
// all that can, and app.stet's claims say who may call them. Keep tasks and actions out of here:
// one could hold a session across a wait, and then put that stale round back.
import ./rules/offer { Offer }
import ./rules/session { Session }
import ./rules/stroke { Stroke }
import ./rules/tally { Tally }
import ./rules/tour { SetNumber }
import ./saved

// It's none until the builder has a set to offer.
pub var playing: Session? = none

pub fn clear() { @playing = none }

pub fn resume(number: SetNumber, offer: Offer) {
  claim any saved.card(asked) returned card {
    any saved.tally(also_asked) returned tally {
      asked == number
        and also_asked == number
        and identical(@playing, some(Session(offer, card: card, tally: tally)))
    }
  }

  @playing = Session(offer, card: saved.card(number), tally: saved.tally(number))
}

pub fn start_over(fresh_start_at: Size) {
  spec mark = Tally { fresh_start_at }
  claim identical(@playing, (old @playing).map(earlier => Session(earlier.offer, tally: mark)))

  tally = Tally { fresh_start_at }
  if @playing is some(now) { @playing = Session(now.offer, tally: tally) }
}

pub fn putt(stroke: Stroke) {
  claim match old @playing {
    some(earlier) if earlier.can_putt() =>
      @playing?.offer == earlier.offer and @playing?.round.card == earlier.round.card + [stroke]
    else => identical(@playing, old @playing)
  }

  if edit @playing is some(now) { now.putt(stroke) }
}

pub fn take_mulligan() {
  claim match old @playing {
    some(earlier) if earlier.can_take_mulligan() => @playing?.offer == earlier.offer
      and @playing?.round.card == earlier.round.card[..earlier.round.card.size - 1]
    else => identical(@playing, old @playing)
  }

  if edit @playing is some(now) { now.take_mulligan() }
}

pub fn hear_roadie(found: [Stroke]) {
  claim @playing?.round == old @playing?.round

  if edit @playing is some(now) { now.hear_roadie(found) }
}

pub fn merge_tally(other: Tally) {
  claim @playing?.round == old @playing?.round

  if edit @playing is some(now) { now.merge_tally(other) }
}

// Everything else that can happen to a session.
pub type Cue = settle | start_watching | stop_watching | let_builder_putt | ask_roadie

pub fn cue(next: Cue) {
  claim @playing?.round == old @playing?.round

  if edit @playing is some(now) {
    match next {
      :settle => now.settle()
      :start_watching => now.start_watching()
      :stop_watching => now.stop_watching()
      :let_builder_putt => now.let_builder_putt()
      :ask_roadie => now.ask_roadie()
    }
  }
}
