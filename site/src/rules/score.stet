// A finished round's score, and which of two is the better.
import json { Json }
import ./awards { Award }
import ./offer { Offer }
import ./round { Round }
import ./scoring

pub data Score { strokes: Int, wait: Int, award: Award, tips: Size = 0 }
pub Score is Json

pub fn of(offer: Offer, round: Round, tips: Size) -> Score {
  strokes = round.card.size
  Score {
    strokes,
    wait: scoring.total_wait(round),
    award: awards.earned(offer, strokes, tips),
    tips,
  }
}

pub fn Score.beats(self, other: Score) -> Bool {
  (-Int(@award), @strokes, @wait, @tips)
    < (-Int(other.award), other.strokes, other.wait, other.tips)
}

// The better round has the better record, then fewer strokes, then less waiting, then fewer tips.
pub spec fn is_at_least_as_good(one: Score, other: Score) -> Bool {
  if one.award != other.award { return one.award == :platinum or other.award == :vinyl }
  if one.strokes != other.strokes { return one.strokes < other.strokes }
  if one.wait != other.wait { return one.wait < other.wait }
  one.tips <= other.tips
}
