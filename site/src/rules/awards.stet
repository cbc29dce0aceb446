// What a finished round earns. The records are in order, from the least to the best.
import json { Json }
import ./offer { Offer }

pub table Award | title: Str {
  vinyl         | "Vinyl record"
  gold          | "Gold record"
  platinum      | "Platinum record"
}

pub Award is Json

const most_tips_for_gold = 3

// Gold is for making par with few tips, and platinum for doing as well as the builder with none.
pub fn earned(offer: Offer, strokes: Int, tips: Size) -> Award {
  claim (result == :platinum) == (strokes <= offer.route.size and tips == 0)
  claim (result == :vinyl) == (strokes > offer.par() or tips > 3)

  if strokes <= offer.route.size and tips == 0 { return :platinum }
  if strokes <= offer.par() and tips <= most_tips_for_gold { :gold } else { :vinyl }
}

// The record that these strokes would have earned, if tips have cost the player that one.
pub fn forgone(offer: Offer, strokes: Int, tips: Size) -> Award? {
  unaided = earned(offer, strokes, 0)
  if unaided == earned(offer, strokes, tips) { none } else { unaided }
}

pub fn against_par(strokes: Int, par: Int) -> Text {
  if strokes == par { return "right on par" }
  "{(strokes - par).abs()} {if strokes < par { "under" } else { "over" }} par"
}
