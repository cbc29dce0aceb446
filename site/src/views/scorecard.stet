// Who arrived on which stroke, and how long they waited for the rest.
import extra/data_table { column }
import ../rules/commentary
import ../rules/round { Round }
import ../rules/scoring { Line }
import ../rules/tally

pub view Scorecard(title: Str, round: Round, par: Int, tips: Int, is_mulligan_used: Bool) {
  live columns = [
    column("member", "Bandmate", sortable: false),
    column("journey", "Journey", sortable: false, has_data: false),
    column("arrived_on", "Arrived", sortable: false),
    column("waited", "Waited", sortable: false),
  ]
  live table = data_table.table(scoring.lines(round), line => line.member.title, @columns)

  <section class="scorecard light">
    <header>
      <h2>{title}</h2>
      <p class="totals">
        <b>{round.card.size.with_noun("stroke")}</b>
        " · par {par} · total wait {scoring.total_wait(round)}{tally.suffix(" · ", tips)}"
        if is_mulligan_used { " · mulligan used" }
      </p>
    </header>
    <data_table.Table table={@table} label={title} cards={false}>
      view cell(line, field) {
        match field {
          "member" => <b>{line.member.title}</b> <small>" {line.member.instrument}"</small>
          "journey" => <Journey line={line} strokes={round.card.size}/>
          "arrived_on" => <span class="arrival">
            if line.arrived_on is some(number) { "Stroke {number}" } else { "Not yet" }
          </span>
          else => <Wait line={line}/>
        }
      }
    </data_table.Table>
  </section>
}

// There's a mark for each stroke, which shows whether it was spent on the road or waiting.
view Journey(line: Line, strokes: Int) {
  <span class="journey member-{line.member.name}" aria-hidden="true">
    for number in 1..=strokes {
      <i
        class.arriving={line.arrived_on == number}
        class.waiting={number > strokes - line.waited}
      ></i>
    }
  </span>
}

view Wait(line: Line) {
  if line.arrived_on is none {
    <b class="wait">"–"</b>
  } else {
    <b class="wait">"{line.waited}"</b>
    <small>" {commentary.pastime(line.member, line.waited)}"</small>
  }
}
