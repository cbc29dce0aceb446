// One bandmate's green, with their ball on it.
import ./terrain { Terrain }
import ../rules/band { Member }
import ../rules/rolling { ball_radius }
import ../rules/round { Round }

pub view GreenCard(round: Round, member: Member) {
  live green = round.greens[Int(member)]
  live ball = round.balls[Int(member)]

  <figure class="green member-{member.name}">
    <figcaption><strong>{member.title}</strong><span>{member.home}</span></figcaption>
    <svg viewBox="-28 -28 556 760" role="img" aria-label="{member.title}'s green">
      <Terrain green={@green} member={member}/>
      if @ball is :in_play(spot) {
        <circle class="ball" cx={spot.x} cy={spot.y} r={ball_radius}/>
      }
    </svg>
  </figure>
}
