// The dialog that explains the game.
import widgets/dialog
import widgets/shortcuts
import ./terrain { Terrain }
import ../keys
import ../rules/green { from_plan }

// Each hazard's picture is one cell of this green's top row.
const specimens = from_plan("s^wid ..... ..... ..... ..... ..... T...O")

table Hazard | title: Str | effect: Str {
  sand       | "Sand"     | "holds a ball through soft strokes."
  slope      | "Slopes"   | "carry it along the arrows."
  water      | "Water"    | "puts it back, with no penalty."
  ice        | "Ice"      | "lets it run on and on."
  drum       | "Drums"    | "bounce it back as fast as it came."
}

pub view Help(on.close) {
  <dialog.Dialog class="help" aria-label="How to play" on.close={on.close()}>
    <h2 tabindex="-1" autofocus>"How to play"</h2>
    <p>
      "Five old bandmates are on their way to a reunion, and every cup leads to the clubhouse. "
      "You pick one angle and one strength, and all five balls get that stroke."
    </p>
    <p>
      "Pull back on any green and let go, or set the dial and press Putt. A dotted line shows the "
      "start of each roll, and turns solid if it ends in the cup. The trick is to park one ball in "
      "a corner or in sand while you steer another."
    </p>
    <p>
      "Make par for a gold record, or match the builder for platinum. "
      "Despite the band's name, there are no mulligans."
    </p>
    <div class="reference">
      <ul>
        for hazard in Hazard.all {
          <li>
            <svg viewBox="{100 * Int(hazard)} 0 100 100" aria-hidden="true">
              <Terrain green={specimens} member={:marge}/>
            </svg>
            <span><b>{hazard.title}</b> " {hazard.effect}"</span>
          </li>
        }
      </ul>
      <shortcuts.Sheet commands={keys.commands}/>
    </div>
    <button class="primary" on.click={on.close()}>"Let's play"</button>
  </dialog.Dialog>
}
