// The panel where the stroke is set and played.
import widgets/dialog
import ./dial { Dial }
import ../aiming
import ../animation
import ../current
import ../game
import ../roadie
import ../rules/stroke { Stroke }

pub view Controls(has_begun: Bool) {
  <div class="controls">
    <Dial/>
    <div class="sliders">
      <label>
        <span>"Angle"</span>
        <input
          type="range"
          aria-label="Angle"
          min="-179"
          max="180"
          aria-valuetext={aiming.aim.angle_in_words()}
          value={aiming.aim.angle}
          on.input={aiming.aim_at(Stroke { ..aiming.aim, angle: value })}
        />
        <b>{aiming.aim.angle_in_words()}</b>
      </label>
      <label>
        <span>"Strength"</span>
        <input
          type="range"
          aria-label="Strength"
          min="1"
          max="100"
          value={aiming.aim.strength}
          on.input={aiming.aim_at(Stroke { ..aiming.aim, strength: value })}
        />
        <b>"{aiming.aim.strength}%"</b>
      </label>
      <div class="buttons">
        // A button that was really disabled would lose the focus at every stroke.
        <button id="putt" class="primary" aria-disabled={not game.can_putt} on.click={game.putt()}>
          "Putt"
        </button>
        <button disabled={not game.can_take_mulligan} on.click={game.take_mulligan()}>
          "Mulligan"
        </button>
        <button aria-disabled={not game.can_putt} on.click={roadie.ask_for_tip()}>
          "Ask the roadie"
        </button>
        <button disabled={not has_begun} on.click={offer_to_start_over()}>"Start over"</button>
        <button on.click={animation.start_watching()}>"Watch the builder"</button>
      </div>
    </div>
  </div>
}

action offer_to_start_over() {
  skip if running

  game.refresh_tally()
  in_question = copy current.playing else return
  is_sure = await dialog.confirm(
    "Start a new round?",
    detail: "All five balls go back to their tees.",
    accept: "Tear up the card",
    decline: "Keep playing",
  )
  if is_sure { game.start_over(in_question) }
}
