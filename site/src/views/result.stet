// What takes the place of the controls once everyone has arrived.
import browser
import widgets/toasts
import ../animation
import ../game
import ../rules/awards { Award }
import ../rules/offer { Offer }
import ../rules/round { Round }
import ../rules/sharing
import ../rules/tour
import ../saved
import ../sets

pub view Result(offer: Offer, round: Round, tips: Size) {
  strokes = round.card.size
  award = awards.earned(offer, strokes, tips)

  <div class="result">
    <Disc award={award} size={92}/>
    <div>
      <h2>"{award.title}!"</h2>
      <p class="verdict">
        "Together in {strokes.with_noun("stroke")}, {awards.against_par(strokes, offer.par())}. "
        "The builder took {offer.route.size}."
        if awards.forgone(offer, strokes, tips) is some(missed) {
          " Your {tips.with_noun("tip")} cost you a {missed.name} record."
        }
        if saved.bests.get(sets.number) is some(best) and best.strokes < strokes {
          " Your best is {best.strokes}."
        }
      </p>
    </div>
    <div class="buttons">
      <button
        class="primary"
        on.click={sets.open(tour.after(sets.number) else sets.random_number())}
      >
        "Next set"
      </button>
      <button on.click={game.play_again()}>"Play again"</button>
      <button on.click={animation.start_watching()}>"Watch the builder"</button>
      <button on.click={copy_card(round, offer.par(), tips)}>"Share"</button>
    </div>
  </div>
}

action copy_card(round: Round, par: Int, tips: Int) {
  skip if running

  link = "{window.location.origin}{window.location.pathname}?set={sets.number}"
  if await Clipboard.write(sharing.card_as_text(sets.number, round, par, tips) + link) {
    toasts.show("Your card and a link are copied, ready to paste.", kind: :success)
  } else {
    toasts.show("This browser wouldn't copy the card.", kind: :error)
  }
}

pub view Disc(award: Award, size: Int) {
  <svg
    class="disc disc-{award.name}"
    viewBox="-50 -50 100 100"
    width={size}
    role="img"
    aria-label={award.title}
  >
    <circle class="wax" r="49"/>
    for radius in [25, 31, 37, 43] { <circle class="groove" r={radius}/> }
    <path class="shine" d="M0 0L17-46A49 49 0 0 1 40-28L-40 28A49 49 0 0 0-17 46Z"/>
    <circle r="17" fill="#d6393f"/>
    <circle r="3" fill="#fdf4df"/>
  </svg>
}
