// What takes the place of the controls while the builder plays its route.
import ./dial { Dial }
import ../animation
import ../rules/stroke { Stroke }

pub view Demonstration(route: List<Stroke>, played: Int) {
  <div class="demonstration">
    <Dial/>
    <div>
      <ol aria-label="The builder's strokes">
        for i, stroke in route key i {
          <li aria-current={i == played}>"{stroke.angle_in_words()}, {stroke.strength}%"</li>
        }
      </ol>
      <button class="primary" autofocus on.click={animation.stop_watching()}>
        "Back to my round"
      </button>
    </div>
  </div>
}
