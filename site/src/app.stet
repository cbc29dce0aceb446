import widgets/dialog
import widgets/toasts
import ./game
import ./keys
import ./rules/commentary
import ./rules/session { Session }
import ./views/clubhouse { Clubhouse }
import ./views/controls { Controls }
import ./views/demonstration { Demonstration }
import ./views/greens { Course }
import ./views/masthead { Masthead }
import ./views/result { Result }
import ./views/scorecard { Scorecard }

view Page() {
  <main class="dark" on.keydown={keys.press(event)}>
    <header class="sky">
      <Masthead/>
      <Clubhouse present={game.present}/>
    </header>
    if game.current is some(session) {
      <Course session={session}/>
      <Deck session={session}/>
    } else if game.has_failed {
      <p class="news interval" role="alert">"This set couldn't be built. Please choose another."</p>
    } else {
      <p class="news interval" role="status">"The builder is playing these greens through…"</p>
    }
    <dialog.ConfirmDialog/>
    <toasts.ToastList/>
  </main>
}

view Deck(session: Session) {
  live round = session.shown()
  live is_builders = session.demonstration is not none

  <div class="deck">
    <section class="panel" aria-label="Play">
      <p class="news" role="status">{commentary.headline(session)}</p>
      if @is_builders {
        <Demonstration route={session.offer.route} played={@round.card.size}/>
      } else if @round.is_finished() {
        <Result offer={session.offer} round={@round}/>
      } else {
        <Controls has_begun={not session.round.card.is_empty()}/>
      }
    </section>
    <Scorecard
      title={if @is_builders { "The builder's card" } else { "Scorecard" }}
      round={@round}
      par={session.offer.par()}
    />
  </div>
}
