// Puts the latest stroke, the mulligan or the roadie's tip into words.
import ./band { Member, names }
import ./round { Round, replay }
import ./session { Session }
import ./tip { Tip, longest_plan }

const counts: [Str; longest_plan] = [
  "One", "Two", "Three", "Four", "Five", "Six", "Seven", "Eight", "Nine", "Ten", "Eleven", "Twelve",
  "Thirteen", "Fourteen", "Fifteen",
]

pub fn headline(session: Session) -> Text {
  round = session.shown()
  if session.demonstration is none {
    match session.roadie {
      :pacing => return "The roadie is pacing it out…"
      :stumped => return "The roadie can't see a way from here. Play a stroke and ask again."
      :advising(advice) => return on_tip(advice)
      :idle => {}
    }

    (tally, next) = (session.tally, round.card.size + 1)
    if tally.mulligan == next and not tally.shown_after.has(tally.moves(round)) {
      return "Mulligan! Play stroke {next} again."
    }
  }

  if not round.card.is_empty() { return on_latest_stroke(round) }
  if session.demonstration is not none {
    return "Here's how the builder did it. Your own round will keep."
  }

  "Pull back on any green and let go. All five balls get the same stroke."
}

fn on_latest_stroke(round: Round) -> Text {
  number = round.card.size
  arrived = Member.all.filter(member => round.balls[Int(member)] == :arrived(number))
  out = Member.all.filter(member => round.balls[Int(member)] is :in_play(_))
  soaked = splashed(round)

  var news: List<Text> = ["Stroke {number}."]
  if not arrived.is_empty() { news.push("{names(arrived)} reached the clubhouse!") }
  if not soaked.is_empty() { news.push("{names(soaked)} splashed, and went back.") }
  news.push(match out.size {
    0 => "Everyone's here."
    1..=2 => "They're waiting for {names(out)}."
    else => "{counts[out.size - 1]} are still on the road."
  })

  news.join(" ")
}

fn splashed(round: Round) -> List<Member> {
  latest = round.card.size - 1
  paths = replay(round.greens, round.card[..latest]).paths(round.card[latest])
  Member.all.filter(member => paths[Int(member)]?.ending == :splashes)
}

fn on_tip(advice: Tip) -> Text {
  (length, arriving, parked) = (advice.plan.size, advice.arriving(), advice.parked())
  strokes = if length == 1 { "stroke" } else { "strokes" }
  var news: List<Text> = ["{counts[length - 1]} more {strokes} will do it."]
  if not arriving.is_empty() { news.push("This one brings in {names(arriving)}.") }
  if not parked.is_empty() {
    news.push("{names(parked)} {if parked.size == 1 { "stays" } else { "stay" }} parked.")
  }

  news.join(" ")
}

// How someone has spent a wait of this many strokes.
pub table pastime(member: Member, waited: Int) -> Str {
  _      | 0     => "just walked in"
  :marge | 1..=2 => "sang some scales"
  :marge | _     => "planned a solo album"
  :dex   | 1..=2 => "drummed on the bar"
  :dex   | _     => "ate the whole buffet"
  :ola   | 1..=2 => "put the kettle on"
  :ola   | _     => "knitted a scarf"
  :juno  | 1..=2 => "dusted the piano"
  :juno  | _     => "wrote a rock opera"
  :rory  | 1..=2 => "tuned up"
  :rory  | _     => "grew a beard"
}
