// A ball at rest or on the move, to be drawn inside its green's <svg>.
import ../rules/green { Spot }
import ../rules/rolling { Path, ball_radius }
import ../rules/vector { Vector }

pub view BallAt(point: Vector) {
  <circle class="ball" cx={point.x} cy={point.y} r={ball_radius}/>
}

pub view RollingBall(path: Path, tick: Int, cup: Spot) {
  live last = path.points[path.points.size - 1]

  if path.points.get(tick) is some(point) {
    <BallAt point={point}/>
  } else {
    match path.ending {
      :rests(spot) => <BallAt point={spot.vector()}/>
      :drops => {
        <circle class="ring" cx={cup.x} cy={cup.y} r="90"/>
        <circle class="ball sinking" cx={cup.x} cy={cup.y} r={ball_radius}/>
      }
      :splashes => <circle class="ring splash" cx={@last.x} cy={@last.y} r="60"/>
    }
  }
}
