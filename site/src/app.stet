import ./game
import ./rules/band { Member }
import ./views/greens { GreenCard }

view Page() {
  <main class="dark">
    <h1>"One Putt, Five Greens"</h1>
    if game.current is some(round) {
      <div class="course">
        for member in Member.all { <GreenCard round={round} member={member}/> }
      </div>
    } else {
      <p role="status">"The builder is playing these greens through…"</p>
    }
  </main>
}
