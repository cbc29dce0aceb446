import ./game
import ./keys
import ./views/controls { Controls }
import ./views/greens { Course }

view Page() {
  <main class="dark" on.keydown={keys.press(event)}>
    <h1>"One Putt, Five Greens"</h1>
    if game.current is some(session) {
      <Course session={session}/>
      <div class="deck">
        <section class="panel" aria-label="Play"><Controls/></section>
      </div>
    } else {
      <p role="status">"The builder is playing these greens through…"</p>
    }
  </main>
}
