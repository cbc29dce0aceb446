// The clubhouse at dusk, with a road from each green and a place on the stage for each bandmate.
import ./musicians { Musician }
import ../rules/band { Member, names }

pub view Clubhouse(present: List<Member>) {
  <svg
    class="clubhouse"
    class.reunion={present.size == Member.all.size}
    viewBox="-600 0 1200 220"
    preserveAspectRatio="xMidYMax slice"
    role="img"
    aria-label="At the clubhouse: {names(present)}"
  >
    <Hills/>
    for member in Member.all {
      <Road member={member} is_traveled={present.has(member)}/>
    }
    <Building/>
    for member in Member.all { <Place member={member} is_taken={present.has(member)}/> }
  </svg>
}

// How many places to the right of the middle one this member's is.
fn offset(member: Member) -> Int { Int(member) - 2 }

// They run on past the picture's edges, to fill a wide window.
view Hills() {
  <circle cx="330" cy="150" r="34" fill="#ffdf9e"/>
  for x in [-2400, -1200, 0, 1200] {
    <g transform="translate({x} 0)">
      <path fill="#5b3c68" d="M0 140Q150 120 300 152T620 146T920 140T1201 140V200H0Z"/>
      <path class="meadow" d="M0 168Q200 158 400 170T800 166T1201 168V222H0Z"/>
      for tree in [238, 262, 470, 496, 520, 690, 716, 905, 950] {
        <path class="meadow" d="M{tree} {128 + tree % 13}l9 18h-4l9 18h-11v14h-6v-14h-11l9-18h-4Z"/>
      }
    </g>
  }
}

view Road(member: Member, is_traveled: Bool) {
  (start, end) = (offset(member) * 242, offset(member) * 72)
  route = "M{start} 224C{start} 184 {end} 210 {end} 170"

  <g class="member-{member.name}">
    <path class="road" d={route}/>
    <path class="road lit" class.traveled={is_traveled} d={route} pathLength="1"/>
  </g>
}

view Building() {
  <path fill="#6b3440" d="M128 14h20v36h-20Z"/>
  <path fill="#33203c" d="M-194 66H194V162H-194Z"/>
  <path fill="#f6e7c8" d="M-198 66h10v96h-10ZM188 66h10v96h-10Z"/>
  <path fill="#a8434a" d="M-222 70L-176 30H176L222 70Z"/>
  <path fill="#b98a5c" d="M-210 160H210V174H-210Z"/>
  <rect class="sign" x="-104" y="12" width="208" height="48" rx="8"/>
  <text class="band" y="37">"The Mulligans"</text>
  <text class="billing" y="52">"REUNION TONIGHT"</text>
  for bulb in -8..=8 { <circle class="bulb" cx={bulb * 25} cy="73" r="3.5"/> }
}

view Place(member: Member, is_taken: Bool) {
  <g class="place member-{member.name}" transform="translate({offset(member) * 72} 162)">
    if is_taken {
      <path class="spotlight" d="M-6-86H6L36-2H-36Z"/>
      <g class="musician"><Musician member={member}/></g>
      <path class="note" d="M24-58a4 3 0 1 1 0-1V-72l7 4"/>
    } else {
      <circle class="vacancy" cy="-28" r="23"/>
      <text class="absentee" y="-24">{member.title}</text>
    }
  </g>
}
