import widgets/dialog
import widgets/toasts

// Tasks that wake together run in the order of these imports. So a tip is saved before the tab
// follows a save, and the tab has followed it before a roll is shown or a pull is dropped.
import ./sets
import ./roadie
import ./other_tabs
import ./animation
import ./pulling

import ./current
import ./game
import ./keys
import ./patience
import ./rules/commentary
import ./rules/session { Session }
import ./saved
import ./second_press
import ./speaker
import ./views/clubhouse { Clubhouse }
import ./views/controls { Controls }
import ./views/demonstration { Demonstration }
import ./views/greens { Course }
import ./views/masthead { Masthead }
import ./views/result { Result }
import ./views/scorecard { Scorecard }

// A round is replaced only when a set is opened, another tab saves, or the player starts over.
claim never uses current.clear except [sets.build]
claim never uses current.resume except [sets.build, other_tabs.follow]
claim never uses current.start_over except [game.start_over]

// A card that isn't finished is torn up only after the player has said yes.
claim before game.start_over() {
  dialog.confirm returned true or game.is_finished returned true
}

// A round is torn up only if it's unchanged since it was given up, and the save agrees.
claim before saved.tear_up(_, torn_up) { Session.is_unchanged_since(torn_up, _) returned true }
claim before current.start_over() { saved.tear_up returned true }

// Every stroke goes through `game.putt`, and comes from the controls, a key or a pull.
claim never uses current.putt except [game.putt]
claim never uses game.putt except [Controls, keys.press, pulling.release]

// A stroke is taken back only by the button, and only once the save has agreed to it.
claim never uses game.take_mulligan except [Controls]
claim never uses current.take_mulligan except [game.take_mulligan]
claim before current.take_mulligan() { saved.take_mulligan returned true }

// Only `roadie.hear`, which saves a tip first, can show one.
claim never uses current.hear_roadie except [roadie.hear]

// Only a stroke, a tip, a mulligan or a fresh start changes the saved progress, and only the last
// two take anything off a card.
claim never uses saved.record except [game.putt, roadie.hear]
claim never uses saved.take_mulligan except [game.take_mulligan]
claim never uses saved.tear_up except [game.start_over]

claim never uses Storage.set except [
  saved.record,
  saved.take_mulligan,
  saved.tear_up,
  speaker.toggle,
]

with patience.Patience = patience.UsualPatience {}

view Page() {
  <main class="dark" on.keydown={keys.press(event)} on.mount={second_press.listen()}>
    <header class="sky">
      <Masthead/>
      <Clubhouse present={animation.present}/>
    </header>
    if current.playing is some(session) {
      <Course session={session}/>
      <Deck session={session}/>
    } else if sets.has_failed {
      <p class="news interval" role="alert">"This set couldn't be built. Please choose another."</p>
    } else {
      <p class="news interval" role="status">"The builder is playing these greens through…"</p>
    }
    <dialog.ConfirmDialog/>
    <toasts.ToastList class="messages"/>
  </main>
}

view Deck(session: Session) {
  live round = session.shown()
  live is_builders = session.demonstration is not none
  live tips = if @is_builders { 0 } else { session.tally.tips() }
  live is_mulligan_used = not @is_builders and session.tally.mulligan is not none

  <div class="deck">
    <section class="panel" aria-label="Play">
      <p class="news" role="status">{commentary.headline(session)}</p>
      if @is_builders {
        <Demonstration route={session.offer.route} played={@round.card.size}/>
      } else if @round.is_finished() {
        <Result offer={session.offer} round={@round} tips={@tips}/>
      } else {
        <Controls has_begun={not session.round.card.is_empty() or @tips > 0 or @is_mulligan_used}/>
      }
    </section>
    <Scorecard
      title={if @is_builders { "The builder's card" } else { "Scorecard" }}
      round={@round}
      par={session.offer.par()}
      tips={@tips}
      is_mulligan_used={@is_mulligan_used}
    />
  </div>
}
