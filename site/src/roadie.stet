// Asking the roadie for a tip, and the search for one.
import worker
import ./aiming
import ./builder/search
import ./current
import ./game
import ./patience { Patience }
import ./rules/stroke { Stroke }
import ./saved
import ./sets

live is_pacing = current.playing?.roadie == :pacing

pub fn ask_for_tip() {
  if not game.can_putt { return }
  game.refresh_tally()
  if game.is_behind() { game.explain_refusal() } else { current.cue(:ask_roadie) }
}

// Whatever calls off the search stops this task, and its worker with it.
task pace_it_out {
  run while @is_pacing

  playing = current.playing else return
  var found: List<Stroke>? = none
  if playing.known_tip() is none {
    (round, longest) = (copy playing.round, Patience.longest_plan())
    found = await worker.run(() => search.plan(round, longest)) else search.plan(round, longest)
  }

  hear(found else [])
}

// A tip is tried on a copy and saved first, so that one that's refused is neither shown nor
// counted.
fn hear(found: [Stroke]) {
  var advised = copy current.playing else return
  advised.hear_roadie(found)
  if advised.roadies_stroke() is some(stroke) {
    if not saved.record(sets.number, advised) { return game.explain_refusal() }
    aiming.aim_at(stroke)
    aiming.focus_on_putt()
  }

  current.hear_roadie(found)
}
