// The dialog in which a set of greens is chosen.
import locale
import widgets/dialog
import ./result { Disc }
import ../rules/tally
import ../rules/tour { SetNumber }
import ../saved
import ../sets

pub view SetList(on.close) {
  fn choose(number: SetNumber) {
    sets.open(number)
    on.close()
  }

  fn choose_today() {
    if locale.local_date(Clock.now()) is some(today) { choose(tour.of_day(today)) }
  }

  <dialog.Dialog aria-label="Set list" on.close={on.close()}>
    <h2>"Set list"</h2>
    <p class="muted">"The builder plays each set to the end before it's offered to you."</p>
    <ol>
      for i, title in tour.titles key i {
        <li>
          <button
            class="ghost"
            aria-label={tour.title(i + 1)}
            aria-current={sets.number == i + 1}
            on.click={choose(i + 1)}
          >
            <span class="track">"{i + 1}"</span>
            <span class="title">{title}</span>
            if saved.bests.get(i + 1) is some(best) {
              <small class="best">
                "{best.strokes.with_noun("stroke")}, wait {best.wait}{tally.suffix(", ", best.tips)}"
              </small>
              <Disc award={best.award} size={26}/>
            }
          </button>
        </li>
      }
    </ol>
    <div class="buttons">
      <button on.click={choose_today()}>"Today's set"</button>
      <button on.click={choose(sets.random_number())}>"Surprise me"</button>
      <button class="ghost end" on.click={on.close()}>"Close"</button>
    </div>
  </dialog.Dialog>
}
