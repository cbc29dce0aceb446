// The dialog that explains the game.
import widgets/dialog
import widgets/shortcuts
import ./terrain { Terrain }
import ../keys
import ../rules/green { from_plan }

// Each hazard's picture is one cell of this green's top row.
const specimens = from_plan("s^wid ..... ..... ..... ..... ..... T...O")

table Hazard | title: Str | effect: Str {
  sand       | "Sand"     | "holds a ball through soft strokes."
  slope      | "Slopes"   | "carry it along the arrows."
  water      | "Water"    | "puts it back, with no penalty."
  ice        | "Ice"      | "lets it run on and on."
  drum       | "Drums"    | "bounce it back as fast as it came."
}

pub view Help(on.close) {
  <dialog.Dialog class="help" aria-label="How to play" on.close={on.close()}>
    <h2 tabindex="-1" autofocus>"How to play"</h2>
    <p>
      "Five old bandmates are on their way to a reunion, and every cup leads to the clubhouse. "
      "You pick one angle and one strength, and all five balls get that stroke."
    </p>
    <p>
      "Pull back on any green and let go, or set the dial and press Putt. A dotted line shows the "
      "start of each roll, and turns solid if it ends in the cup. The trick is to park one ball "
      "while you steer another: a ball that's hit into a corner, or gently in sand, hardly moves."
    </p>
    <p>
      "Stuck? Ask the roadie, who works out a plan from where the balls lie, sets your aim to its "
      "first stroke, and says who arrives and who stays parked. Keep following the tips, and you'll "
      "finish in the strokes that were promised. Each tip goes on your card, but isn't a stroke, and "
      "asking again before you putt is free. So is watching the builder."
    </p>
    <p>
      "Slipped? Once a round, Mulligan takes back your latest stroke and returns your aim to it. It "
      "costs no record, but your tips stay counted. A stroke that brought someone in can't be taken "
      "back, since nobody leaves the clubhouse."
    </p>
    <p>
      "Make par with three tips at most for a gold record, or match the builder with no tips for "
      "platinum. Any other finish earns vinyl. Your best round is the one with the better record, "
      "then fewer strokes, less waiting and fewer tips."
    </p>
    <div class="reference">
      <ul>
        for hazard in Hazard.all {
          <li>
            <svg viewBox="{100 * Int(hazard)} 0 100 100" aria-hidden="true">
              <Terrain green={specimens} member={:marge}/>
            </svg>
            <span><b>{hazard.title}</b> " {hazard.effect}"</span>
          </li>
        }
      </ul>
      <shortcuts.Sheet commands={keys.commands}/>
    </div>
    <button class="primary" on.click={on.close()}>"Let's play"</button>
  </dialog.Dialog>
}
