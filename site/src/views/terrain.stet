// The parts of a green that never move, to be drawn inside an <svg>.
import ./outlines
import ../rules/band { Member }
import ../rules/green { Cell, Green, Tile, all_cells }
import ../rules/rolling { cup_radius, drum_radius }

pub view Terrain(green: Green, member: Member) {
  floor = outlines.floor(green)

  <path class="rail-shadow" d={floor}/>
  <path class="rail" d={floor}/>
  <path class="grass" d={floor}/>
  <path class="mown" d={outlines.checks(green)}/>
  <g stroke-width={2 * outlines.patch_rounding}>
    <path class="sand" d={outlines.patches(green, :sand)}/>
    <path class="ice" d={outlines.patches(green, :ice)}/>
    <path class="water" d={outlines.patches(green, :water)}/>
  </g>
  for cell in all_cells key cell.index() {
    if green.tile(cell) is :grass | :bank(_) { continue }
    <At cell={cell}><Detail tile={green.tile(cell)} member={member}/></At>
  }
  <At cell={green.tee}><rect class="tee" x="-30" y="-30" width="60" height="60" rx="12"/></At>
  <At cell={green.cup}>
    <circle class="cup" r={cup_radius + 2.0}/>
    <path class="pole" d="M0 0V-66"/>
    <path class="flag" d="M2 -68L44 -54L2 -38Z"/>
  </At>
}

view At(cell: Cell, children: view()) {
  <g transform="translate({cell.center().x} {cell.center().y})">children()</g>
}

// Each hazard has a pattern as well as a color.
view Detail(tile: Tile, member: Member) {
  match tile {
    :sand => <path class="grains" d="M-26-22h1M8-30h1M28-8h1M-6-2h1M-30 16h1M16 22h1M-8 32h1"/>
    :ice => <path class="glints" d="M-30 2L-2-26M-16 14L8-10M10 30L30 10"/>
    :water => <path class="ripples" d="M-32-16q10-10 20 0t20 0M-8 18q10-10 20 0t20 0"/>
    :slope(way) => <g class="slope" transform="rotate({90 * Int(way)})">
      <rect x="-50" y="-50" width="100" height="100"/>
      <path d="M-20-4L0-24L20-4M-20 26L0 6L20 26"/>
    </g>
    :drum => <g class="drum">
      <circle class="shell" r={drum_radius}/>
      <circle class="lugs" r={drum_radius - 4.0} pathLength="8"/>
      <circle class="skin" r={drum_radius - 8.0}/>
    </g>
    :wall => <Ornament member={member}/>
    else => {}
  }
}

// What stands outside the walls: a parasol, a tower block, a sheep, a boat or a fir tree.
view Ornament(member: Member) {
  <g class="ornament">
    match member {
      :marge => {
        <path d="M0-10L5 26" stroke="#fff3dc" stroke-width="4"/>
        <path d="M-26 2A26 26 0 0 1 25-6Z" fill="#ff9fc6"/>
        <path d="M-10 0Q-12-18-4-26Q6-20 9-3Z" fill="#fff3dc"/>
      }
      :dex => {
        <path d="M-24 26V-8H-6V-26H22V26Z" fill="#25233f"/>
        <path
          d="M0-17h6M11-17h6M0-5h6M11 7h6M0 18h6M-18 2h6M-18 14h6"
          stroke="#ffd477"
          stroke-width="6"
        />
      }
      :ola => {
        <path d="M-12 8V22M8 8V22" stroke="#2b2530" stroke-width="5"/>
        <ellipse cx="-2" rx="22" ry="15" fill="#fff3dc"/>
        <ellipse cx="20" cy="-7" rx="9" ry="7" fill="#2b2530"/>
      }
      :juno => {
        <path d="M2-26V8H24ZM-3-16V8H-19Z" fill="#fff3dc"/>
        <path d="M-24 13H26L16 24H-15Z" fill="#e2905c"/>
      }
      :rory => {
        <path d="M0-28L15-4H9L23 18H4V27H-4V18H-23L-9-4H-15Z" fill="#1d4a4b"/>
        <path d="M0-28L9-13H-9Z" fill="#fff"/>
      }
    }
  </g>
}
