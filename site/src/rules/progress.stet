// What's kept between visits. A round is saved as its strokes alone, and is played again from the
// tees when it's opened, so nothing in storage can put a ball where it didn't roll.
import json { Json }
import ./awards { Award }
import ./scoring
import ./session { Session }
import ./stroke { Stroke }
import ./tour { SetNumber }

pub data Score { strokes: Int, wait: Int, award: Award }
Score is Json

// Of two rounds with as many strokes, the one with less waiting is better.
fn Score.beats(self, other: Score) -> Bool { (@strokes, @wait) < (other.strokes, other.wait) }

pub data Progress {
  last_set: SetNumber = 1,
  cards: Map<Int, List<Stroke>> = Map(),
  bests: Map<Int, Score> = Map(),
}

pub Progress is Json

pub fn Progress.record(edit self, number: SetNumber, session: Session) {
  // No best score is ever lost, or replaced by one with more strokes.
  claim every set, best in old @bests {
    @bests.get(set) is some(now) and now.strokes <= best.strokes
  }

  // A round that's given up can't be a best.
  claim if not session.round.is_finished() { @bests == old @bests }

  @last_set = number
  @cards[number] = session.round.card
  if not session.round.is_finished() { return }
  strokes = session.round.card.size
  score = Score {
    strokes,
    wait: scoring.total_wait(session.round),
    award: awards.earned(session.offer, strokes),
  }

  if @bests.get(number) is some(best) and not score.beats(best) { return }
  @bests[number] = score
}
