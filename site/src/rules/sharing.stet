// A finished card as text, for pasting into a message. It doesn't give the strokes away.
import ./band { Member }
import ./round { Round }
import ./scoring
import ./tally
import ./tour { SetNumber }

table emblem(member: Member) -> Str {
  :marge        => "🎤"
  :dex          => "🥁"
  :ola or :rory => "🎸"
  :juno         => "🎹"
}

pub fn card_as_text(number: SetNumber, round: Round, par: Int, tips: Int) -> Text {
  var text = "One Putt, Five Greens\n{tour.title(number)}\n"
  text.add("{round.card.size.with_noun("stroke")}, par {par}{tally.suffix(", ", tips)}\n")
  for line in scoring.lines(round) {
    arrival = line.arrived_on else continue
    text.add("🟩".repeat(arrival - 1) + emblem(line.member) + "☕".repeat(line.waited))
    text.add(" {line.member.title}\n")
  }

  text
}
