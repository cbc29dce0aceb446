// The five greens, each with its bandmate's ball.
import ./balls { BallAt, GuideLine, RollingBall }
import ./dial { Dial }
import ./outlines
import ./terrain { Terrain }
import ../aiming
import ../animation
import ../game
import ../pulling { Pull }
import ../rules/band { Member }
import ../rules/guide
import ../rules/rolling
import ../rules/session { Session }

pub view Course(session: Session) {
  <div
    class="course"
    class.ready={game.can_putt}
    on.pointerdown={pulling.begin(event)}
    on.pointermove={pulling.follow(event)}
    on.pointerup={pulling.release(event)}
    on.pointercancel={pulling.cancel()}
    on.contextmenu={pulling.cancel()}
  >
    for member in Member.all { <GreenCard session={session} member={member}/> }
    <div class="sixth-place" on.pointerdown={event.stop_propagation()}><Dial/></div>
  </div>
  if pulling.pull is some(pull) { <Elastic pull={pull}/> }
}

view Elastic(pull: Pull) {
  <svg class="elastic" aria-hidden="true">
    <circle cx={pull.start.x} cy={pull.start.y} r={pulling.slack}/>
    if pull.stroke() is some(stroke) {
      <line x1={pull.start.x} y1={pull.start.y} x2={pull.end.x} y2={pull.end.y}/>
      <text x={pull.end.x + 18.0} y={pull.end.y}>"{stroke.strength}%"</text>
    }
  </svg>
}

view GreenCard(session: Session, member: Member) {
  live green = session.offer.greens[Int(member)]
  live cup = @green.cup.center()
  live ball = session.shown().balls[Int(member)]
  live journey = if @ball is :arrived(_) { session.shown().journey(Int(member)) } else { [] }

  <figure class="green member-{member.name}" class.arrived={@ball is :arrived(_)}>
    <figcaption><strong>{member.title}</strong><span>{member.home}</span></figcaption>
    <svg viewBox="-28 -28 556 760" role="img" aria-label="{member.title}'s green">
      <g class="terrain"><Terrain green={@green} member={member}/></g>
      for i, leg in @journey key i { <path class="trail" d={outlines.line(leg.points)}/> }
      if session.shot is some(shot) and shot.paths[Int(member)] is some(path) {
        <RollingBall path={path} tick={animation.tick} cup={@cup}/>
      } else if @ball is :in_play(spot) {
        roll = rolling.path(@green, spot, aiming.aim)
        is_tip = session.roadies_stroke() == aiming.aim
        <GuideLine guide={if is_tip { guide.whole(roll) } else { guide.along(roll) }} cup={@cup}/>
        <BallAt point={spot.vector()}/>
      }
    </svg>
    if @ball is :arrived(number) { <p class="stamp">"Arrived on stroke {number}"</p> }
  </figure>
}
