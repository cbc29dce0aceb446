// What a finished round earns.
import json { Json }
import ./offer { Offer }

pub table Award | title: Str {
  vinyl         | "Vinyl record"
  gold          | "Gold record"
  platinum      | "Platinum record"
}

pub Award is Json

// Gold is for making par, and platinum for doing as well as the builder.
pub fn earned(offer: Offer, strokes: Int) -> Award {
  claim (result == :platinum) == (strokes <= offer.route.size)
  claim (result == :vinyl) == (strokes > offer.par())

  if strokes <= offer.route.size { return :platinum }
  if strokes <= offer.par() { :gold } else { :vinyl }
}

pub fn against_par(strokes: Int, par: Int) -> Text {
  if strokes == par { return "right on par" }
  "{(strokes - par).abs()} {if strokes < par { "under" } else { "over" }} par"
}
