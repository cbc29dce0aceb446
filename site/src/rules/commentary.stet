// Puts the latest stroke into words.
import ./band { Member, names }
import ./round { Round, replay }
import ./session { Session }

pub fn headline(session: Session) -> Text {
  round = session.shown()
  if not round.card.is_empty() { return on_latest_stroke(round) }
  if session.demonstration is not none {
    return "Here's how the builder did it. Your own round will keep."
  }

  "Pull back on any green and let go. All five balls get the same stroke."
}

fn on_latest_stroke(round: Round) -> Text {
  number = round.card.size
  arrived = Member.all.filter(member => round.balls[Int(member)] == :arrived(number))
  out = Member.all.filter(member => round.balls[Int(member)] is :in_play(_))
  soaked = splashed(round)

  var news: List<Text> = ["Stroke {number}."]
  if not arrived.is_empty() { news.push("{names(arrived)} reached the clubhouse!") }
  if not soaked.is_empty() { news.push("{names(soaked)} splashed, and went back.") }
  news.push(match out.size {
    0 => "Everyone's here."
    1..=2 => "They're waiting for {names(out)}."
    else => "{["Three", "Four", "Five"][out.size - 3]} are still on the road."
  })

  news.join(" ")
}

fn splashed(round: Round) -> List<Member> {
  latest = round.card.size - 1
  paths = replay(round.greens, round.card[..latest]).paths(round.card[latest])
  Member.all.filter(member => paths[Int(member)]?.ending == :splashes)
}

// How someone has spent a wait of this many strokes.
pub table pastime(member: Member, waited: Int) -> Str {
  _      | 0     => "just walked in"
  :marge | 1..=2 => "sang some scales"
  :marge | _     => "planned a solo album"
  :dex   | 1..=2 => "drummed on the bar"
  :dex   | _     => "ate the whole buffet"
  :ola   | 1..=2 => "put the kettle on"
  :ola   | _     => "knitted a scarf"
  :juno  | 1..=2 => "dusted the piano"
  :juno  | _     => "wrote a rock opera"
  :rory  | 1..=2 => "tuned up"
  :rory  | _     => "grew a beard"
}
