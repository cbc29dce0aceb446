// The bandmates as they look on the stage. Each is drawn standing on the origin.
import ../rules/band { Member }

pub view Musician(member: Member) {
  <circle class="body" cy="-28" r="24"/>
  <path class="face" d="M-8-35v2M8-35v2"/>
  <path class="line" d="M-7-25q7 7 14 0"/>
  match member {
    :marge => <Singer/>
    :dex => <Drummer/>
    :ola => <Bassist/>
    :juno => <Pianist/>
    :rory => <Guitarist/>
  }
}

view Singer() {
  <path fill="#f4eef8" d="M-21-40C-30-62-14-76 0-76S30-62 21-40Q0-54-21-40Z"/>
  <path class="chrome" d="M25 0V-16L17-22M18 0H32"/>
  <circle cx="14" cy="-24" r="4.5" fill="#555064"/>
}

view Drummer() {
  <path fill="#d6393f" d="M-21-40L-15-47H15L21-40Z"/>
  <path class="wood" d="M-20-24L-32-42M20-24L32-42"/>
  <path fill="#d6393f" d="M-27-14h24V0h-24ZM3-14h24V0H3Z"/>
  <path fill="#fffaf0" d="M-28-18h26v5h-26ZM2-18h26v5H2Z"/>
}

view Bassist() {
  <path fill="#e8c57d" d="M-30-43Q-20-50-14-50L-11-63H11L14-50Q20-50 30-43Z"/>
  <path class="wood" d="M-8-9L34-24"/>
  <ellipse cx="-12" cy="-9" rx="13" ry="9" fill="#3fae7a"/>
}

view Pianist() {
  <path fill="#d6393f" d="M-20-44Q-18-62 6-59Q28-55 24-44Q0-52-20-44Z"/>
  <circle class="line" cx="-8" cy="-34" r="7"/>
  <circle class="line" cx="8" cy="-34" r="7"/>
  <path class="chrome" d="M-20-6V0M20-6V0"/>
  <path fill="#fffaf0" d="M-28-17h56v11h-56Z"/>
  <path class="line" d="M-20-17v6m7-6v6m12-6v6m7-6v6m7-6v6m9-6v6"/>
}

view Guitarist() {
  <path fill="#b9b6c6" d="M-17-45L-20-60L-9-54L-3-68L4-54L16-63L17-45Q0-52-17-45Z"/>
  <path fill="#221a2e" d="M-17-38H17L14-30H4L0-36L-4-30H-14Z"/>
  <path class="wood" d="M-6-10L32-25"/>
  <path fill="#fffaf0" d="M6-15L-26-17L-15-8L-19 2Z"/>
}
