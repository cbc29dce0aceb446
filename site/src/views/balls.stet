// A ball at rest or on the move, and its guide, to be drawn inside its green's <svg>.
import ./outlines
import ../rules/green { Spot }
import ../rules/guide { Guide }
import ../rules/rolling { Path, ball_radius }
import ../rules/vector { Vector }

pub view BallAt(point: Vector) {
  <circle class="ball" cx={point.x} cy={point.y} r={ball_radius}/>
}

pub view RollingBall(path: Path, tick: Int, cup: Spot) {
  live last = path.points[path.points.size - 1]

  if path.points.get(tick) is some(point) {
    <BallAt point={point}/>
  } else {
    match path.ending {
      :rests(spot) => <BallAt point={spot.vector()}/>
      :drops => {
        <circle class="ring" cx={cup.x} cy={cup.y} r="90"/>
        <circle class="ball sinking" cx={cup.x} cy={cup.y} r={ball_radius}/>
      }
      :splashes => <circle class="ring splash" cx={@last.x} cy={@last.y} r="60"/>
    }
  }
}

// A dotted line, with a mark at its end that says how the roll would end.
pub view GuideLine(guide: Guide, cup: Spot) {
  live last = guide.points[guide.points.size - 1]
  live line = outlines.line(guide.points)

  <path class="guide-edge" d={@line}/>
  <path class="guide" class.sure={guide.ending == :drops} d={@line}/>
  match guide.ending {
    some(:rests(spot)) => <circle class="will-rest" cx={spot.x} cy={spot.y} r={ball_radius}/>
    some(:drops) => <circle class="will-drop" cx={cup.x} cy={cup.y} r="40"/>
    some(:splashes) => <path class="will-splash" d="M{@last.x} {@last.y}m-14-14l28 28m0-28l-28 28"/>
    none => {}
  }
}
